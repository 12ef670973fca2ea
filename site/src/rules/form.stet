// The set-up as it's typed, and why it can't be opened.
import unicode
import ./setup { Settings, Setup, name_fault, standard }
import ../words { clock }

pub data Form {
  students: Text,
  parts: List<Text>,
  group_size: Text,
  seats: Text,
  assistants: Text,
  lecture: Text,
  exercise: Text,
} where 2 <= parts.size <= 6

pub type Field = students | part(Size) | group_size | seats | assistants | lecture | exercise

pub const number_fields: List<Field> = [
  :students, :group_size, :seats, :assistants, :lecture, :exercise,
]

pub fn Form.new(settings: Setup) -> Form {
  Form {
    students: "{settings.students}",
    parts: settings.parts,
    group_size: "{settings.group_size}",
    seats: "{settings.seats}",
    assistants: "{settings.assistants}",
    lecture: "{settings.lecture_minutes}",
    exercise: clock(settings.exercise_seconds),
  }
}

pub fn Form.text(self, field: Field) -> Text {
  match field {
    :students => @students
    :part(at) => @parts[at]
    :group_size => @group_size
    :seats => @seats
    :assistants => @assistants
    :lecture => @lecture
    :exercise => @exercise
  }
}

pub fn Form.with_text(take self, field: Field, take text: Text) -> Form {
  match field {
    :students => @students = text
    :part(at) => @parts[at] = text
    :group_size => @group_size = text
    :seats => @seats = text
    :assistants => @assistants = text
    :lecture => @lecture = text
    :exercise => @exercise = text
  }

  self
}

// Nothing is adjusted, except that spaces are trimmed.
pub fn Form.setup(self) -> Setup? {
  claim if result is some(it) {
    number(@students) == it.students
      and @names() == it.parts
      and number(@group_size) == it.group_size
      and number(@seats) == it.seats
      and number(@assistants) == it.assistants
      and number(@lecture) == it.lecture_minutes
      and seconds(@exercise) == it.exercise_seconds
  }

  Setup.of(Settings {
    students: try number(@students),
    parts: @names(),
    group_size: try number(@group_size),
    seats: try number(@seats),
    assistants: try number(@assistants),
    lecture_minutes: try number(@lecture),
    exercise_seconds: try seconds(@exercise),
  })
}

pub fn Form.names(self) -> List<Text> { @parts.map(name => Text(unicode.trim(name))) }

fn number(text: Str) -> Int? { unicode.trim(text).to_int() }

fn number_in(text: Str, low: Int, high: Int) -> Int? {
  value = try number(text)
  if low <= value <= high { value } else { none }
}

// Reads a time such as 8:20.
fn seconds(text: Str) -> Int? {
  (minutes, some(rest)) = unicode.trim(text).cut(':') else return none
  extra = try rest.parse_digits(10)
  if rest.size != 2 or extra >= 60 { return none }
  (try (try minutes.parse_digits(10)).checked_mul(60)).checked_add(extra)
}

pub fn Form.lecture_minutes(self) -> Int? { number_in(@lecture, 5, 30) }

pub fn Form.fields(self) -> List<Field> {
  number_fields + List.filled_by(@parts.size, at => Field.part(at))
}

// A limit that ties several fields together is checked once the others are within their own.
pub fn Form.problem(self, field: Field) -> Text? {
  match field {
    :students => out_of_range(@students, 4, 300) else @too_few_students()
    :part(at) => @name_problem(at)
    :group_size => @group_size_problem()
    :seats => out_of_range(@seats, 2, 10) else @overfilled_room()
    :assistants => out_of_range(@assistants, 0, 6)
    :lecture => out_of_range(@lecture, 5, 30)
    :exercise => @exercise_problem()
  }
}

fn out_of_range(text: Str, low: Int, high: Int) -> Text? {
  if number_in(text, low, high) is not none { return none }
  "Enter a whole number from {low} to {high}."
}

// The class and its group size, which are all that the rooms' number and sizes depend on.
fn Form.grouping(self) -> Settings? {
  Settings {
    ..standard,
    students: try number_in(@students, 4, 300),
    group_size: try number_in(@group_size, 2, 10),
  }
}

fn Form.too_few_students(self) -> Text? {
  class = try @grouping()
  if class.room_count() > 0 { return none }
  "{class.students} students can't fill a group of {class.group_size}."
}

fn Form.group_size_problem(self) -> Text? {
  seats = number_in(@seats, 2, 10) else 10
  size = number(@group_size) else return "Enter a whole number, with a student for each part."
  if size < @parts.size {
    return "A group needs at least {@parts.size}, one for each part."
  }

  if size > seats {
    return "A group can't be larger than a room's {seats} seats."
  }

  rooms = (try @grouping()).room_count()
  if rooms > 60 { "That makes {rooms} rooms, and 60 is the most." } else { none }
}

fn Form.overfilled_room(self) -> Text? {
  (class, seats) = (try @grouping(), try number(@seats))
  if class.room_count() == 0 or class.group_size > seats or class.room_size(0) <= seats {
    return none
  }

  "With the leftover students, Room 1 would need {class.room_size(0)} seats."
}

fn Form.exercise_problem(self) -> Text? {
  time = seconds(@exercise) else return "Enter minutes and seconds, as in 8:20."
  if time < 120 { return "The exercise has to last at least 2:00." }
  if @lecture_minutes() is some(minutes) and time > minutes * 60 {
    return "The exercise can't outlast the lecture's {clock(minutes * 60)}."
  }

  if time % 10 == 0 { none } else { "Use 10-second steps, such as {clock(time - time % 10)}." }
}

fn Form.name_problem(self, at: Size) -> Text? {
  names = @names()
  match try name_fault(names[at], names[..at]) {
    :blank => "Give this part a name."
    :too_long => "Use at most 12 characters."
    :bad_start => "Start with a letter or a digit."
    :same_initial(other) =>
      "This starts like {other}. Each part needs its own first letter or digit."
  }
}

// Whatever is wrong with the numbers, one of their fields says why. And none objects to a set-up
// that can be opened.
pub proof fn says_why(form: Form) {
  spec is_quiet = form.problem(:students) is none
    and form.problem(:group_size) is none
    and form.problem(:seats) is none
    and form.problem(:assistants) is none
    and form.problem(:lecture) is none
    and form.problem(:exercise) is none
  claim (form.setup() is not none) == (is_quiet and setup.are_good_names(form.names()))
}
