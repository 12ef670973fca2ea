// When the instructor may give up on a room, and where its students then go. A break-up isn't a
// Repair, so the planner has no way to propose one.
import ./parts { Part }
import ./roster { Place, RoomId, Roster, Student }

// The room is red, and isn't the last one that's open.
pub fn is_allowed(roster: Roster, room: RoomId) -> Bool {
  claim result
    == (roster.is_broken(room)
      and any other in 0..roster.rooms.size { other != room and roster.exists(other) })

  roster.headcount(room) > 0
    and not roster.missing_parts(room).is_empty()
    and roster.rooms.count(it => it.is_open()) > 1
}

// Where a holder of this part goes. Their own room is never picked, since it has them.
pub fn place_for(roster: Roster, part: Part) -> Place {
  claim match result {
    :room(best) => is_needed(roster, best, part) and every room: RoomId {
      if is_needed(roster, room, part) { not comes_before(roster, room, best) }
    }
    :lobby => every room: RoomId { not is_needed(roster, room, part) }
    :offline(_) => false
  }

  rooms: List<RoomId> = List.filled_by(roster.rooms.size, room => room)
  best = rooms
    .filter(room => can_use(roster, room, part))
    .min_by(room => (roster.missing_parts(room).size, -roster.rooms[room].progress, room))
  if best is some(room) { :room(room) } else { :lobby }
}

// An empty room lacks every part, but isn't red.
fn can_use(roster: Roster, room: RoomId, part: Part) -> Bool {
  roster.missing_parts(room).has(part) and roster.headcount(room) > 0 and roster.has_space(room)
}

// The rest of this file is only used in claims.

// This room is red for lack of this part, and has a seat for a holder of it.
pub spec fn is_needed(roster: Roster, room: RoomId, part: Part) -> Bool {
  roster.is_broken(room)
    and part < roster.terms.parts.size
    and not roster.has_holder(room, part)
    and roster.headcount(room) < roster.terms.seats
}

spec fn comes_before(roster: Roster, a: RoomId, b: RoomId) -> Bool {
  (gaps_a, gaps_b) = (roster.missing_parts(a).size, roster.missing_parts(b).size)
  (done_a, done_b) = (roster.rooms[a].progress, roster.rooms[b].progress)
  if gaps_a != gaps_b {
    gaps_a < gaps_b
  } else if done_a != done_b {
    done_a > done_b
  } else {
    a < b
  }
}

// One of the room's students has gone to the lobby or to a room that needed them, and one who was
// absent from it has no group. Anyone else is where they were.
pub spec fn is_shared_out(before: Roster, room: RoomId, was: Student, now: Student) -> Bool {
  now.part == was.part
    and if was.place == :room(room) {
      now.place == :lobby or (now.place is :room(to) and is_needed(before, to, was.part))
    } else if was.place == :offline(room) {
      now.place == :offline(none)
    } else {
      now.place == was.place
    }
}

// Every other room is as far along as it was, has every part that it had, and hasn't turned red.
pub spec fn spares_other_rooms(before: Roster, after: Roster, room: RoomId) -> Bool {
  after.rooms.size == before.rooms.size and every other, was in before.rooms {
    if other != room {
      after.rooms[other] == was
        and (before.is_broken(other) or not after.is_broken(other))
        and every part: Part {
          if before.has_holder(other, part) { after.has_holder(other, part) }
        }
    }
  }
}
