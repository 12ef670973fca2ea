// When several repairs can be on offer together. The instructor may approve any of them, in any
// order, so none may count on a seat or a holder that another would provide or take.
import ./repairs { Repair, is_allowed }
import ./roster { RoomId, Roster, StudentId, seats_per_room }

// Whether a repair can be offered beside those of a plan.
pub fn can_join(roster: Roster, plan: [Repair], repair: Repair) -> Bool {
  if not is_allowed(roster, repair) or plan.any(other => clash(other, repair)) { return false }
  :move(id, to) = repair else return true
  roster.headcount(to) + arrivals(plan, to) < seats_per_room and leaves_holder(roster, plan, id)
}

// Nobody is moved twice, and a room that's merging takes in nobody else.
fn clash(a: Repair, b: Repair) -> Bool {
  match (a, b) {
    (:move(first, _), :move(second, _)) => first == second
    (:move(_, to), _) => b.merges(to)
    (_, :move(_, to)) => a.merges(to)
    (:merge(from, into), _) => b.merges(from) or b.merges(into)
  }
}

fn arrivals(plan: [Repair], room: RoomId) -> Size {
  plan.count(repair => repair is :move(_, to) and to == room)
}

// Whether this student's room can do without them, even if the plan's other movers have gone first.
fn leaves_holder(roster: Roster, plan: [Repair], id: StudentId) -> Bool {
  student = roster.students[id]
  :room(room) = student.place else return true
  for other_id, other in roster.students {
    if other_id != id and other == student and not plan.any(it => it.moves(other_id)) {
      return true
    }
  }

  not roster.is_working(room)
}
