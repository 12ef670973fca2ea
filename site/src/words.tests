import ./rules/helpers { market, standard_terms }
import ./rules/setup { Settings, standard }

test "every student has a name of their own" {
  expect Set.of(List.filled_by(300, id => name(id))).size == 300
}

expect clock(0) == "0:00" and clock(605) == "10:05"
expect percent(standard_terms(), 9999) == "99%"
expect lacking(standard_terms(), [2]) == "no Lab"
expect lacking(standard_terms(), [0, 2, 3]) == "no Map, Lab or Witness"

expect student_state(StudentScene {
  id: 0,
  part: 0,
  place: :room(0),
  standing: :catching_up,
  is_silent: false,
  has_hand_up: false,
}) == "catching up"

test "the last try's settings are named just where they differed" {
  last = Settings { ..market, students: 200, assistants: 1, exercise_seconds: 720 }
  expect differences(last, last) == "Your last try had the same set-up."
  expect differences(last, Settings { ..last, seats: 9 }) == "Your last try had 6 seats per room."
  expect differences(last, standard)
    == "Your last try had the parts Buyer, Seller and Regulator, groups of 4, 6 seats per room, "
      + "one assistant and an exercise of 12:00."
}
