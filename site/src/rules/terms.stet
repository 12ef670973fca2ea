// What the rules need to know of the instructor's set-up. These stay the same for a whole lecture.

// Work is counted so that a typical room does this much in a second, however long the exercise is.
pub const typical_pace = 20

pub type Work = Int where it >= 0

pub data Terms { seats: Size, assistants: Size, lecture_seconds: Int, exercise_seconds: Int }
  where exercise_seconds > 0

pub const standard_terms = Terms {
  seats: 7,
  assistants: 3,
  lecture_seconds: 900,
  exercise_seconds: 500,
}

pub fn Terms.whole_exercise(self) -> Work { typical_pace * @exercise_seconds }
