// When the instructor may give up on a room, and where its students then go. A break-up isn't a
// Repair, so the planner has no way to propose one.
import ./parts { Part }
import ./roster { Place, RoomId, Roster }

// The room is red, and isn't the last one that's open.
pub fn is_allowed(roster: Roster, room: RoomId) -> Bool {
  roster.headcount(room) > 0
    and not roster.missing_parts(room).is_empty()
    and roster.rooms.count(it => it.is_open()) > 1
}

// Where a holder of this part goes. Their own room is never picked, since it has them.
pub fn place_for(roster: Roster, part: Part) -> Place {
  rooms: List<RoomId> = List.filled_by(roster.rooms.size, room => room)
  best = rooms
    .filter(room => can_use(roster, room, part))
    .min_by(room => (roster.missing_parts(room).size, -roster.rooms[room].progress, room))
  if best is some(room) { :room(room) } else { :lobby }
}

// An empty room lacks every part, but isn't red.
fn can_use(roster: Roster, room: RoomId, part: Part) -> Bool {
  roster.missing_parts(room).has(part) and roster.headcount(room) > 0 and roster.has_space(room)
}
