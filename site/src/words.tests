import ./rules/helpers { standard_terms }

test "every student has a name of their own" {
  expect Set.of(List.filled_by(300, id => name(id))).size == 300
}

expect clock(0) == "0:00" and clock(605) == "10:05"
expect percent(standard_terms(), 9999) == "99%"
expect lacking(standard_terms(), [2]) == "no Lab"
expect lacking(standard_terms(), [0, 2, 3]) == "no Map, Lab or Witness"

expect student_state(StudentScene {
  id: 0,
  part: 0,
  place: :room(0),
  standing: :catching_up,
  is_silent: false,
  has_hand_up: false,
}) == "catching up"
