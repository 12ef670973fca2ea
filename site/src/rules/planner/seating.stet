// The last step: whoever is still in the lobby is offered a seat.
part of planner

// If seats run short, it's those who have finished who go without.
fn Draft.with_lobby_seated(self) -> List<Proposal> {
  claim @proposals.is_empty() or result.first() == @proposals.first()
  claim if result.first() is some(first) {
    leaves_spare(@lecture.roster, [first.repair], first.keeps)
  }

  claim every proposal in result {
    is_allowed(@lecture.roster, proposal.repair) and not proposal.repair.is_among(@declined)
  }

  claim every id in 0..@roster.students.size {
    if can_be_seated(@lecture.roster, @declined, id) { not result.is_empty() }
  }

  var draft = copy self
  waiting = @lecture.roster.students_at(:lobby).sorted_by(id => @lecture.people[id].has_finished)
  for at, id in waiting {
    invariant every done in waiting[..at] {
      if can_be_seated(@lecture.roster, @declined, done) { not draft.proposals.is_empty() }
    }

    draft.seat(id)
  }

  draft.proposals
}

fn Draft.seat(edit self, id: StudentId) {
  claim @extends(old self)
  claim if can_be_seated(@lecture.roster, @declined, id) { not @proposals.is_empty() }

  if @is_moving(id) { return }
  room = @best_room_for(id) else return
  @add(Proposal { repair: :move(id, :room(room)), purpose: :seats_from_lobby, room })
}

// Someone who fills no gap goes to an unfinished room that has every part. Failing that, someone in
// the lobby goes to a finished one. Making space uses this too, for the spare who leaves.
fn Draft.best_room_for(self, id: StudentId) -> RoomId? {
  claim if result is some(room) {
    @can_offer(:move(id, :room(room))) and @lecture.roster.missing_parts(room).is_empty()
  }

  claim every room in 0..@roster.rooms.size {
    if not @is_merging(room)
        and @lecture.roster.missing_parts(room).is_empty()
        and @can_offer(:move(id, :room(room))) {
      result is not none
    }
  }

  claim if result is some(room) and @lecture.roster.is_finished(room) { @is_last_resort(id, room) }

  rooms = @lecture.rooms().filter(room => {
    not @is_merging(room)
      and @lecture.roster.missing_parts(room).is_empty()
      and @can_offer(:move(id, :room(room)))
  })

  unfinished = rooms.filter(room => not @lecture.roster.is_finished(room))
  @best_unfinished_room(id, unfinished) else @best_finished_room(id, rooms)
}

// A card that's showing stays. Otherwise it's the room that would have the fewest holders of this
// student's part, since it most needs a stand-in, and then the fewest people.
fn Draft.best_unfinished_room(self, id: StudentId, rooms: [RoomId]) -> RoomId? {
  rooms.min_by(room => {
    members = @roster.students_at(:room(room))
    holders = members.count(other => @roster.students[other].part == @roster.students[id].part)
    (not @is_showing(:move(id, :room(room))), holders, members.size)
  })
}

// A card that's showing stays. Otherwise it's the room that has the fewest people now, not counting
// those whom other cards would send. A tie goes to the first.
fn Draft.best_finished_room(self, id: StudentId, rooms: [RoomId]) -> RoomId? {
  rooms.min_by(room => (not @is_showing(:move(id, :room(room))), @lecture.roster.headcount(room)))
}

// The students who are stranded in the lobby, and whom none of these proposals seats or keeps.
pub fn left_unseated(lecture: Lecture, proposals: [Proposal]) -> List<StudentId> {
  lecture.roster.students_at(:lobby).filter(id => {
    not lecture.people[id].has_finished
      and not proposals.any(it => it.repair.moves(id) or it.keeps.has(id))
  })
}
