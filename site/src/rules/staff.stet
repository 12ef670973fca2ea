// The teaching assistants, and which rooms need them most.
import ./lecture { Lecture }
import ./roster { RoomId }

pub const assistant_names: List<Text> = ["Ada", "Ben", "Cy", "Di", "Eli", "Fay"]
pub const visit_seconds = 40

pub data Visit { room: RoomId, ends_at: Int }

pub type Staff {
  // There's an entry for each assistant, which is none while they're free.
  pub readonly assignments: List<Visit?>,
  // How often an assistant has been sent, however the visit ended.
  pub readonly visit_count: Size = 0,
}
  // No two assistants are ever in the same room.
  claim every i, a in @assignments {
    every j, b in @assignments { i == j or a is none or a?.room != b?.room }
  }

pub fn Staff.new(assistants: Size) -> Staff { Staff { assignments: List.filled(assistants, none) } }

pub fn Staff.free_count(self) -> Size { @assignments.count(visit => visit is none) }

pub fn Staff.assistant_in(self, room: RoomId) -> Size? {
  @assignments.find_where(visit => visit?.room == room)
}

pub spec fn Staff.is_visiting(self, room: RoomId) -> Bool {
  any visit in @assignments { visit?.room == room }
}

pub spec fn Staff.is_waiting(self, lecture: Lecture, room: RoomId) -> Bool {
  lecture.status(room) == :stuck and not @is_visiting(room)
}

// The stuck rooms that have no assistant, starting with the one that has lost the most time. A room
// that lacks a part isn't listed, since no assistant can supply that.
pub fn Staff.waiting_rooms(self, lecture: Lecture) -> List<RoomId> {
  claim every room: RoomId { result.has(room) == @is_waiting(lecture, room) }
  claim result.all_distinct(room => room)
  claim every later, room in result {
    every earlier in result[..later] {
      lecture.troubles[earlier].seconds_lost >= lecture.troubles[room].seconds_lost
    }
  }

  lecture.rooms()
    .filter(room => lecture.status(room) == :stuck and @assistant_in(room) is none)
    .sorted_by(room => -lecture.troubles[room].seconds_lost)
}

// Returns false if everyone is busy, or if the room isn't waiting for help.
pub fn Staff.send(edit self, lecture: Lecture, room: RoomId) -> Bool {
  claim result == ((old self).is_waiting(lecture, room) and (old self).free_count() > 0)
  claim if result { @visit_count == old @visit_count + 1 } else { identical(self, old self) }
  claim every other: RoomId {
    @is_visiting(other) == ((old self).is_visiting(other) or (result and other == room))
  }

  // Nobody is pulled out of a room that they're helping.
  claim every i, visit in old @assignments { visit is none or @assignments[i] == visit }

  if lecture.status(room) != :stuck or @assistant_in(room) is not none { return false }
  free = @assignments.find_where(visit => visit is none) else return false
  @assignments[free] = Visit { room, ends_at: lecture.now + visit_seconds }
  @visit_count += 1
  true
}

// A visit that runs its course gets the room going. One ends early if it's no longer needed.
pub fn Staff.end_visits(edit self, edit lecture: Lecture) {
  claim @visit_count == old @visit_count

  // An assistant moves nobody, and does none of the work.
  claim identical(lecture.roster, old lecture.roster)
  claim lecture.people.size == old lecture.people.size and every id, person in old lecture.people {
    lecture.people[id].has_finished == person.has_finished
  }

  claim if (old lecture).has_taken_stock() { lecture.has_taken_stock() }

  // Nobody stays in a room that has closed.
  claim every visit in @assignments {
    if visit is some(it) { lecture.roster.exists(it.room) }
  }

  for assistant in 0..@assignments.size {
    visit = copy (@assignments[assistant] else continue)
    if lecture.now >= visit.ends_at {
      lecture.help(visit.room)
    } else if lecture.status(visit.room) is :stuck | :broken {
      continue
    }

    @assignments[assistant] = none
  }
}
