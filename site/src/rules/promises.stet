// What the console promises about its list of proposals, written apart from the search for them.
// This is only used in claims, and it's a Rehearsal that claims them of its list.
import ./lecture { Lecture }
import ./planner { Proposal, plan_of }
import ./plans { leaves_spare }
import ./repairs { Repair, is_allowed }
import ./roster { RoomId, Roster, StudentId }

// Not sitting idle is three promises, each of which leaves aside what has been declined.
pub spec fn is_not_idle(lecture: Lecture, declined: [Repair], proposals: [Proposal]) -> Bool {
  offers_to_mend(lecture, declined, proposals)
    and offers_to_refill(lecture, declined, proposals)
    and offers_to_seat(lecture, declined, proposals)
}

// If a broken room can be mended, the list starts with that room or one that has waited as long.
spec fn offers_to_mend(lecture: Lecture, declined: [Repair], proposals: [Proposal]) -> Bool {
  every room in 0..lecture.roster.rooms.size {
    if lecture.roster.is_broken(room) and can_be_mended(lecture.roster, declined, room) {
      is_first_in_line(lecture, proposals, room)
    }
  }
}

pub spec fn is_first_in_line(lecture: Lecture, proposals: [Proposal], room: RoomId) -> Bool {
  first = proposals.first() else return false
  lecture.roster.is_broken(first.room)
    and lecture.broken_since(first.room) <= lecture.broken_since(room)
}

pub spec fn can_be_mended(roster: Roster, declined: [Repair], room: RoomId) -> Bool {
  can_be_filled(roster, declined, room)
    or any other in 0..roster.rooms.size { can_be_merged(roster, declined, room, other) }
}

// There's a seat for each part that the room lacks, and a holder of it who may come from anywhere.
spec fn can_be_filled(roster: Roster, declined: [Repair], room: RoomId) -> Bool {
  roster.headcount(room) + roster.missing_parts(room).size <= roster.terms.seats
    and every part in roster.missing_parts(room) {
      any id, student in roster.students {
        student.part == part
          and is_allowed(roster, :move(id, :room(room)))
          and not declined.has(:move(id, :room(room)))
      }
    }
}

spec fn can_be_merged(roster: Roster, declined: [Repair], room: RoomId, other: RoomId) -> Bool {
  is_allowed(roster, :merge(room, other))
    and not declined.has(:merge(room, other))
    and not declined.has(:merge(other, room))
    and every part in roster.missing_parts(room) { roster.has_holder(other, part) }
}

// The list isn't empty while someone is stranded in a lobby that could refill an empty room.
spec fn offers_to_refill(lecture: Lecture, declined: [Repair], proposals: [Proposal]) -> Bool {
  every id, student in lecture.roster.students {
    every room in 0..lecture.roster.rooms.size {
      if student.place == :lobby
          and not lecture.people[id].has_finished
          and can_be_refilled(lecture.roster, declined, room) {
        not proposals.is_empty()
      }
    }
  }
}

// The room is open and empty, and the lobby has a holder of each part who may go there.
pub spec fn can_be_refilled(roster: Roster, declined: [Repair], room: RoomId) -> Bool {
  roster.exists(room) and roster.headcount(room) == 0 and every part in 0..roster.terms.parts.size {
    any id, student in roster.students {
      student.place == :lobby and student.part == part and not declined.has(:move(id, :room(room)))
    }
  }
}

// The list isn't empty while someone in the lobby could take a free seat in a room that has every
// part, or has finished.
spec fn offers_to_seat(lecture: Lecture, declined: [Repair], proposals: [Proposal]) -> Bool {
  every id in 0..lecture.roster.students.size {
    if can_be_seated(lecture.roster, declined, id) { not proposals.is_empty() }
  }
}

// A finished room has no missing parts, whoever is in it.
pub spec fn can_be_seated(roster: Roster, declined: [Repair], id: StudentId) -> Bool {
  roster.students.get(id)?.place == :lobby and any room in 0..roster.rooms.size {
    roster.missing_parts(room).is_empty()
      and is_allowed(roster, :move(id, :room(room)))
      and not declined.has(:move(id, :room(room)))
  }
}

// Whichever proposals are approved, those who are kept stay where they are and can be spared.
pub spec fn disturbs_nobody_kept(roster: Roster, proposals: [Proposal]) -> Bool {
  every proposal in proposals { leaves_spare(roster, plan_of(proposals), proposal.keeps) }
}

// Whether the instructor is being asked the same thing. Two rooms are joined whichever one closes.
pub spec fn is_same_offer(a: Repair, b: Repair) -> Bool {
  a == b or (a is :merge(from, into) and b == :merge(into, from))
}
