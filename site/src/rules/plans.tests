import ./helpers { class_of }

test "a repair joins a plan only if it can be made whichever of the others come first" {
  roster = class_of("MTLWMM MTLWWW TLW TL MW")
  plan: List<Repair> = [:move(0, 1), :merge(3, 4)]
  expect can_join(roster, plan, :move(4, 2)) and can_join(roster, plan, :move(9, 0))

  // The student is already moving, the last seat is promised, or the room is merging.
  expect not can_join(roster, plan, :move(0, 2))
  expect not can_join(roster, plan, :move(4, 1))
  expect not can_join(roster, plan, :move(4, 3)) and not can_join(roster, plan, :move(4, 4))
  expect not can_join(roster, plan, :merge(2, 4))

  // Of three holders of a part, two may go.
  longer = plan + [:move(4, 2)]
  expect is_allowed(roster, :move(5, 2)) and not can_join(roster, longer, :move(5, 2))
  expect can_approve(roster, longer, [each(0..3), each(0..2), 0])
}
