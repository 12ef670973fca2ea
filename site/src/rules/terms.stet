// What the rules need to know of the instructor's set-up. These stay the same for a whole lecture.
import ./parts { Label, Part, standard_parts }

// Work is counted so that a typical room does this much in a second, however long the exercise is.
pub const typical_pace = 20

pub type Work = Int where it >= 0

pub data Terms {
  parts: List<Label>,
  seats: Size,
  assistants: Size,
  lecture_seconds: Int,
  exercise_seconds: Int,
} where 0 < exercise_seconds <= 30 * 60 and 0 < parts.size <= seats

pub fn Terms.whole_exercise(self) -> Work { typical_pace * @exercise_seconds }

pub fn Terms.all_parts(self) -> List<Part> {
  claim result == range_list(0, @parts.size)

  List.filled_by(@parts.size, part => part)
}

pub fn Terms.is_about_an_outbreak(self) -> Bool { @parts.map(part => part.name) == standard_parts }
