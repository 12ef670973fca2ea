// When there's something for the console to propose, and what it mustn't propose again, written
// apart from the search for it. This is only used in claims.
import ./repairs { Repair, is_allowed }
import ./roster { RoomId, Roster, StudentId }

pub spec fn can_be_mended(roster: Roster, declined: [Repair], room: RoomId) -> Bool {
  can_be_filled(roster, declined, room)
    or any other in 0..roster.rooms.size { can_be_merged(roster, declined, room, other) }
}

// There's a seat for each part that the room lacks, and a holder of it who may come from anywhere.
spec fn can_be_filled(roster: Roster, declined: [Repair], room: RoomId) -> Bool {
  roster.headcount(room) + roster.missing_parts(room).size <= roster.terms.seats
    and every part in roster.missing_parts(room) {
      any id, student in roster.students {
        student.part == part
          and is_allowed(roster, :move(id, room))
          and not declined.has(:move(id, room))
      }
    }
}

spec fn can_be_merged(roster: Roster, declined: [Repair], room: RoomId, other: RoomId) -> Bool {
  is_allowed(roster, :merge(room, other))
    and not declined.has(:merge(room, other))
    and not declined.has(:merge(other, room))
    and every part in roster.missing_parts(room) { roster.has_holder(other, part) }
}

pub spec fn can_be_seated(roster: Roster, declined: [Repair], id: StudentId) -> Bool {
  roster.students.get(id)?.place == :lobby and any room in 0..roster.rooms.size {
    roster.missing_parts(room).is_empty()
      and is_allowed(roster, :move(id, room))
      and not declined.has(:move(id, room))
  }
}

// The room is open and empty, and the lobby has a holder of each part who may go there.
pub spec fn can_be_refilled(roster: Roster, declined: [Repair], room: RoomId) -> Bool {
  roster.exists(room) and roster.headcount(room) == 0 and every part in 0..roster.terms.parts.size {
    any id, student in roster.students {
      student.place == :lobby and student.part == part and not declined.has(:move(id, room))
    }
  }
}

// Whether the instructor is being asked the same thing. Two rooms are joined whichever one closes.
pub spec fn is_same_offer(a: Repair, b: Repair) -> Bool {
  a == b or (a is :merge(from, into) and b == :merge(into, from))
}
