// When several repairs can be on offer together. The instructor may approve any of them, in any
// order, so none may count on a seat or a holder that another would provide or take.
import ./repairs { Repair, is_allowed }
import ./roster { RoomId, Roster, StudentId }

// Every repair is allowed, no two clash, each room has seats for all who may come, and each student
// who may leave has a stand-in who stays.
pub spec fn is_sound(roster: Roster, plan: [Repair]) -> Bool {
  (every repair in plan { is_allowed(roster, repair) })
    and has_no_clash(plan)
    and has_seats(roster, plan)
    and every repair in plan {
      if repair is :move(id, _) { has_stand_in(roster, plan, id, []) }
    }
}

spec fn has_no_clash(plan: [Repair]) -> Bool {
  every i, a in plan {
    every j, b in plan { i == j or not clash(a, b) }
  }
}

spec fn has_seats(roster: Roster, plan: [Repair]) -> Bool {
  every room: RoomId {
    roster.headcount(room) + plan.count(repair => repair.moves_into(room)) <= roster.terms.seats
  }
}

// If this student's room needs their part, it has another holder who's neither moving nor kept.
spec fn has_stand_in(roster: Roster, plan: [Repair], id: StudentId, kept: [StudentId]) -> Bool {
  student = roster.students.get(id) else return false
  :room(room) = student.place else return true
  not roster.has_work_left(room) or any other_id, other in roster.students {
    other_id != id
      and other == student
      and not kept.has(other_id)
      and every repair in plan { not repair.moves(other_id) }
  }
}

// Whichever of the repairs are made, these students stay where they are. So does a stand-in for
// each, who isn't one of them.
pub spec fn leaves_spare(roster: Roster, plan: [Repair], kept: [StudentId]) -> Bool {
  every id in kept {
    roster.students.get(id) is some(student)
      and student.is_connected()
      and (every repair in plan {
        not repair.moves(id) and if repair is :merge(from, _) { student.place != :room(from) }
      })
      and if student.place is :room(room) and roster.has_work_left(room) {
        any other_id, other in roster.students {
          other == student
            and not kept.has(other_id)
            and every repair in plan { not repair.moves(other_id) }
        }
      }
  }
}

// The page never calls this. Its claim is what a sound plan is for: whichever of its repairs the
// instructor picks, in whatever order, none is refused.
pub fn can_approve(roster: Roster, plan: [Repair], picks: [Size]) -> Bool {
  proved require is_sound(roster, plan)
  claim result

  var now = copy roster, waiting = plan.map(repair => repair)
  for pick in picks {
    // Whichever is approved, the rest are still a sound plan.
    invariant is_sound(now, waiting)

    if pick < waiting.size and not approve(edit now, edit waiting, pick) { return false }
  }

  true
}

fn approve(edit roster: Roster, edit plan: List<Repair>, pick: Size) -> Bool {
  proved require is_sound(roster, plan) and pick < plan.size
  claim result and is_sound(roster, plan)

  spec before = roster
  spec whole = plan
  repair = plan.remove(pick)
  prove every other in plan {
    whole.has(other) and not clash(other, repair) and is_allowed(before, other)
  }

  is_made = roster.repair(repair)
  prove is_made

  // The others still have their seats and their stand-ins, so each is still allowed.
  prove has_seats(roster, plan)
  prove every other in plan {
    if other is :move(id, _) { has_stand_in(before, whole, id, []) }
  }

  prove every other in plan {
    if other is :move(id, _) { has_stand_in(roster, plan, id, []) }
  }

  prove every other in plan {
    if other is :move(_, :room(to)) { roster.has_space(to) }
  }

  is_made
}

// Whether a repair can be offered beside those of a plan.
pub fn can_join(roster: Roster, plan: [Repair], repair: Repair) -> Bool {
  claim if is_sound(roster, plan) { result == is_sound(roster, plan + [repair]) }
  claim if plan.is_empty() { result == is_allowed(roster, repair) }

  if not is_allowed(roster, repair) or plan.any(other => clash(other, repair)) { return false }
  :move(id, to) = repair else return true
  if to is :room(room) {
    arrivals = plan.count(other => other.moves_into(room))
    if roster.headcount(room) + arrivals >= roster.terms.seats { return false }
  }

  leaves_holder(roster, plan, id)
}

// Whether the plan leaves these students where they are, in rooms that could then spare them all.
pub fn can_keep(roster: Roster, plan: [Repair], kept: [StudentId]) -> Bool {
  claim result == leaves_spare(roster, plan, kept)

  kept.all(id => stays(roster, plan, id) and leaves_holder(roster, plan, id, kept: kept))
}

fn stays(roster: Roster, plan: [Repair], id: StudentId) -> Bool {
  student = roster.students.get(id) else return false
  student.is_connected() and plan.all(repair => match repair {
    :move(mover, _) => mover != id
    :merge(from, _) => student.place != :room(from)
  })
}

// Nobody is moved twice, and a room that's merging takes in nobody else.
fn clash(a: Repair, b: Repair) -> Bool {
  match (a, b) {
    (:move(first, _), :move(second, _)) => first == second
    (:move(_, to), _) => to is :room(room) and b.merges(room)
    (_, :move(_, to)) => to is :room(room) and a.merges(room)
    (:merge(from, into), _) => b.merges(from) or b.merges(into)
  }
}

// Whether this student's room can do without them, even if the plan's other movers have gone first.
// Those who are kept will be moved later, so none of them can stand in.
fn leaves_holder(roster: Roster, plan: [Repair], id: StudentId, kept: [StudentId] = []) -> Bool {
  claim result == has_stand_in(roster, plan, id, kept)

  student = roster.students[id]
  :room(room) = student.place else return true
  for other_id, other in roster.students {
    if other_id == id or other != student { continue }
    if not kept.has(other_id) and not plan.any(it => it.moves(other_id)) { return true }
  }

  not roster.has_work_left(room)
}
