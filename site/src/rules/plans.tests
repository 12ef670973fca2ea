import random
import ./drawn { draw_repair, situations }
import ./helpers { class_of }

test "a repair joins a plan only if it can be made whichever of the others come first" {
  roster = class_of("MTLWMM MTLWWW TLW TL MW")
  plan: List<Repair> = [:move(0, :room(1)), :merge(3, 4)]
  expect can_join(roster, plan, :move(4, :room(2))) and can_join(roster, plan, :move(9, :room(0)))

  // The student is already moving, the last seat is promised, or the room is merging.
  expect not can_join(roster, plan, :move(0, :room(2)))
  expect not can_join(roster, plan, :move(4, :room(1)))
  expect not can_join(roster, plan, :move(4, :room(3)))
    and not can_join(roster, plan, :move(4, :room(4)))
  expect not can_join(roster, plan, :merge(2, 4))

  // Of three holders of a part, two may go.
  longer = plan + [:move(4, :room(2))]
  expect is_allowed(roster, :move(5, :room(2))) and not can_join(roster, longer, :move(5, :room(2)))
  expect can_approve(roster, longer, [each(0..3), each(0..2), 0])
}

// Whether some repair is refused in some order of approval.
fn can_go_wrong(roster: Roster, plan: [Repair]) -> Bool {
  for pick, repair in plan {
    var after = roster
    if not after.repair(repair) or can_go_wrong(after, plan[..pick] + plan[pick + 1..]) {
      return true
    }
  }

  false
}

// That a sound plan can't go wrong is proved. This checks that nothing is left out needlessly.
test "a repair is kept out of a plan only if it could go wrong, or names what another does" (
  seed: Int,
) {
  var rng = random.new(seed)
  for it in rng.sample(situations(seed), 5) {
    var plan = List<Repair>()
    for _ in 0..40 {
      if plan.size == 4 { break }
      repair = draw_repair(edit rng, it.lecture)
      is_shared = match repair {
        :move(id, to) =>
          plan.any(other => other.moves(id) or (to is :room(room) and other.merges(room)))
        :merge(from, into) =>
          [from, into].any(room => plan.any(other => other.merges(room) or other.moves_into(room)))
      }

      is_safe = not is_shared and not can_go_wrong(it.lecture.roster, plan + [repair])
      expect can_join(it.lecture.roster, plan, repair) == is_safe
      if is_safe { plan.push(repair) }
    }
  }
}
