// The exercise that an instructor rehearses, and the limits on it.
import json { Json }
import unicode
import ./parts { Label, standard_parts }
import ./terms { Terms }

pub data Settings {
  students: Int,
  parts: List<Text>,
  group_size: Int,
  seats: Int,
  assistants: Int,
  lecture_minutes: Int,
  exercise_seconds: Int,
}

Settings is Json

// Only one of these can open the rooms.
pub type Setup = Settings where it.is_acceptable()

pub const standard = Settings {
  students: 200,
  parts: standard_parts,
  group_size: 5,
  seats: 7,
  assistants: 3,
  lecture_minutes: 15,
  exercise_seconds: 500,
}

pub fn Settings.is_acceptable(self) -> Bool {
  4 <= @students <= 300
    and 2 <= @parts.size <= 6
    and @parts.size <= @group_size <= @seats <= 10
    and 1 <= @room_count() <= 60
    and @room_size(0) <= @seats
    and 0 <= @assistants <= 6
    and 5 <= @lecture_minutes <= 30
    and 120 <= @exercise_seconds <= @lecture_minutes * 60
    and @exercise_seconds % 10 == 0
    and are_good_names(@parts)
}

pub fn are_good_names(names: [Text]) -> Bool {
  for at, name in names {
    if unicode.trim(name) != name or name_fault(name, names[..at]) is not none { return false }
  }

  true
}

pub type NameFault = blank | too_long | bad_start | same_initial(other: Text)

// A letter with an accent is one character, however it was typed.
pub fn name_fault(name: Str, earlier: [Text]) -> NameFault? {
  first = name.chars.list().first() else return :blank
  if unicode.grapheme_count(name) > 12 { return :too_long }
  if not unicode.is_letter(first) and not unicode.is_digit(first) { return :bad_start }
  :same_initial(try earlier.first_where(other => initial(other) == initial(name)))
}

// Two names have the same initial if their marks differ in nothing but case.
fn initial(name: Str) -> Text { unicode.name_key(Label(name).mark) }

// There are as many rooms as full groups.
pub fn Settings.room_count(self) -> Int { @students / @group_size }

// Leftover students join one room each from the first, going round again if necessary.
pub fn Settings.room_size(self, room: Int) -> Int {
  @students / @room_count() + Int(room < @students % @room_count())
}

pub fn terms_of(setup: Setup) -> Terms {
  Terms {
    parts: setup.parts.map(name => Label(name)),
    seats: setup.seats,
    assistants: setup.assistants,
    lecture_seconds: setup.lecture_minutes * 60,
    exercise_seconds: setup.exercise_seconds,
  }
}
