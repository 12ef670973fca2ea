// What the tests of the rules share: small classes that can be worked out by hand, and ways to play
// them. In these every room has the typical pace, so with the standard terms one that's going well
// does 1% in each five seconds.
import ./dealing { deal }
import ./lecture { Lecture, Standing }
import ./parts { Part }
import ./rehearsal { Rehearsal }
import ./roster { Roster }
import ./scene { Scene }
import ./script { Cue, Happening, Script }
import ./setup { Settings, Setup, standard, terms_of }
import ./staff { Staff }
import ./terms { Terms }

pub fn standard_terms() -> Terms { terms_of(standard) }

// A set-up with its own parts, in which one student is left over.
pub const market = Settings {
  ..standard,
  students: 137,
  parts: ["Buyer", "Seller", "Regulator"],
  group_size: 4,
  seats: 6,
}

// The standard parts.
pub const map: Part = 0
pub const timeline: Part = 1

// Builds a class from a word for each room, with a letter for each student, as in "MTLW MTL".
// Students are numbered from 0 in the order of the letters.
pub fn class_of(rooms: Str) -> Roster { Roster(standard_terms(), groups_of(rooms)) }

fn groups_of(rooms: Str) -> List<List<Part>> { rooms.words().list().map(word => parts_of(word)) }

fn parts_of(word: Str) -> List<Part> {
  word.bytes.map(letter => "MTLW".find(letter) else panic("no part has this letter"))
}

// A time, a student and what they do.
pub type Mishap = (Int, Size, Happening)

pub fn dropping_at(time: Int, students: [Size]) -> List<Mishap> {
  students.map(id => (time, id, :drops))
}

// A script for a class that's spelled as in class_of, with just these mishaps.
pub fn script_of(rooms: Str, mishaps: [Mishap]) -> Script {
  script_with(standard_terms(), groups_of(rooms), mishaps)
}

// The same, for the class that a set-up deals.
pub fn dealt_script(setup: Setup, mishaps: [Mishap]) -> Script {
  script_with(terms_of(setup), deal(setup), mishaps)
}

fn script_with(terms: Terms, groups: List<List<Part>>, mishaps: [Mishap]) -> Script {
  cues = mishaps.map(((at, student, happening)) => Cue { at, student, happening })
  Script { terms, groups, paces: groups.map(_ => 20), cues }
}

pub fn lecture_of(rooms: Str, mishaps: [Mishap]) -> Lecture { Lecture(script_of(rooms, mishaps)) }

// A lecture or a rehearsal.
pub trait Clocked {
  is_running_before(self, time: Int) -> Bool
  advance(edit self)
}

Lecture is Clocked {
  fn is_running_before(self, time: Int) -> Bool { @now < time and not @is_over() }
  fn advance(edit self) { @tick() }
}

Rehearsal is Clocked {
  fn is_running_before(self, time: Int) -> Bool { @lecture.now < time and not @is_over() }
  fn advance(edit self) { @tick() }
}

// Runs the clock to this time, or until the lecture is over.
pub fn run_until<T: Clocked>(edit class: T, time: Int) {
  while class.is_running_before(time) { class.advance() }
}

// The same, with "Approve all" and "Send to most stuck" pressed after each tick.
pub fn take_all_advice_until(edit rehearsal: Rehearsal, time: Int) {
  while rehearsal.is_running_before(time) {
    rehearsal.tick()
    rehearsal.approve_all()
    rehearsal.send_assistants()
  }
}

pub fn walk_through_at(time: Int) -> Rehearsal {
  var rehearsal = Rehearsal(script.write(:walk_through, 0))
  run_until(edit rehearsal, time)
  rehearsal
}

// How many are stranded, working, catching up, finished and dropped out.
pub fn figures(lecture: Lecture) -> List<Int> {
  scene = Scene(lecture, Staff(0))
  Standing.all.map(standing => scene.tally.of(standing))
}
