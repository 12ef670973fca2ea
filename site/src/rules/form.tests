import random
import ./helpers { market }

fn Form.problems(self) -> List<(Field, Text)> {
  @fields().filter_map(field => (field, try @problem(field)))
}

fn with_last_part(name: Str) -> Form {
  Form { ..Form(standard), parts: ["Map", "Timeline", "Lab", name] }
}

test "each of these changes to the standard set-up is refused, with its reason" {
  usual = Form(standard)
  cases: List<(Form, Field, Text)> = [
    (Form { ..usual, students: "301" }, :students, "Enter a whole number from 4 to 300."),
    (Form { ..usual, students: "" }, :students, "Enter a whole number from 4 to 300."),
    (Form { ..usual, students: "4" }, :students, "4 students can't fill a group of 5."),
    (
      Form { ..usual, group_size: "3" },
      :group_size,
      "A group needs at least 4, one for each part.",
    ),
    (
      Form { ..usual, group_size: "8" },
      :group_size,
      "A group can't be larger than a room's 7 seats.",
    ),
    (
      Form { ..usual, students: "300", group_size: "4" },
      :group_size,
      "That makes 75 rooms, and 60 is the most.",
    ),
    (
      with_last_part(" lawyer"),
      :part(3),
      "This starts like Lab. Each part needs its own first letter or digit.",
    ),
    (
      Form { ..usual, exercise: "15:10" },
      :exercise,
      "The exercise can't outlast the lecture's 15:00.",
    ),
    (Form { ..usual, exercise: "8:25" }, :exercise, "Use 10-second steps, such as 8:20."),
    (Form { ..usual, exercise: "1:50" }, :exercise, "The exercise has to last at least 2:00."),
    (Form { ..usual, seats: "11" }, :seats, "Enter a whole number from 2 to 10."),
    (Form { ..usual, assistants: "-1" }, :assistants, "Enter a whole number from 0 to 6."),
    (Form { ..usual, lecture: "12.5" }, :lecture, "Enter a whole number from 5 to 30."),
    (with_last_part(" \u{a0}"), :part(3), "Give this part a name."),
    (with_last_part("Eyewitnessing"), :part(3), "Use at most 12 characters."),
    (with_last_part("#1"), :part(3), "Start with a letter or a digit."),
  ]

  for (form, field, reason) in cases {
    expect form.setup() is none and form.problems() == [(field, reason)]
  }

  expect Form { ..usual, students: "300" }.setup()?.room_count() == 60
}

test "eleven students in groups of four need six seats" {
  form = Form {
    ..Form(standard),
    students: "11",
    parts: ["Pro", "Con"],
    group_size: "4",
    seats: "5",
  }

  expect form.problems() == [(:seats, "With the leftover students, Room 1 would need 6 seats.")]
  expect Form { ..form, seats: "6" }.setup() is not none
}

test "a name is trimmed, and may be in any script" {
  name = each("Eyewitnesses", "4th", "Свидетель", "证人", "e\u{301}".repeat(12))
  expect with_last_part("\u{3000}{name} ").setup()?.parts == ["Map", "Timeline", "Lab", name]
}

test "two names can't have marks that look the same" {
  (first, second) = each(("Élan", "e\u{301}tude"), ("Σ", "ς"), ("ink", "ırmak"), ("1st", "12th"))
  expect Form { ..Form(standard), parts: [first, second] }.problems() is [(:part(1), _)]
}

test seconds {
  " 8:20 "                 => 500
  "08:20"                  => 500
  "8"                      => none
  "8:2"                    => none
  "7:80"                   => none
  ":20"                    => none
  "8:-0"                   => none
  "8:20:00"                => none
  "9223372036854775807:00" => none
}

test "a set-up reads back as it was written" {
  settings = each(standard, market)
  expect Form(settings).setup() == Setup.of(settings) and Form(settings).problems().is_empty()
}

test "a form is refused just when some field says why" (seed: Int) {
  var rng = random.new(seed), form = Form(standard)
  for _ in 0..200 {
    typed =
      ["", "x", "0", "-3", "{rng.below(12)}", "{rng.below(33)}", "{rng.below(305)}"][rng.below(7)]
    var next = form
    match rng.below(8) {
      0 => next.students = typed
      1 => next.group_size = typed
      2 => next.seats = typed
      3 => next.assistants = typed
      4 => next.lecture = typed
      5 => next.exercise = "{typed}:{rng.below(14) * 5}"
      6 => if next.parts.size < 6 { next.parts.push(typed) }
      else => if next.parts.size > 2 { _ = next.parts.pop() }
    }

    expect (next.setup() is none) == not next.problems().is_empty()
    if next.problems().size <= 1 { form = next }
  }
}
