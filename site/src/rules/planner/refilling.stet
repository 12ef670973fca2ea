// The second step: an empty room is offered a holder of each part from the lobby.
part of planner

// A holder of each part from the lobby, for an empty room.
type Crew { room: RoomId, students: List<StudentId> }

// The crew with the fewest finished students, and then the room that's furthest along, and then the
// lowest in number. Crews differ from room to room only where a move was declined.
fn Draft.best_crew(self, unseated: [StudentId]) -> Crew? {
  claim if result is some(crew) { @can_send(crew) }
  claim every room in 0..@roster.rooms.size {
    if @proposals.is_empty()
        and @roster.has_work_left(room)
        and can_be_refilled(@lecture.roster, @declined, room) {
      result is not none
    }
  }

  @lecture.rooms()
    .filter(room => @roster.has_work_left(room) and @roster.headcount(room) == 0)
    .filter_map(room => @crew_for(room, unseated))
    .min_by(crew => {
      finished = crew.students.count(id => @lecture.people[id].has_finished)
      (finished, -@roster.rooms[crew.room].progress, crew.room)
    })
}

// Unfinished holders go first, starting with those for whom there's no other seat.
fn Draft.crew_for(self, room: RoomId, unseated: [StudentId]) -> Crew? {
  claim if result is some(crew) { @can_send(crew) }
  claim if @proposals.is_empty() and can_be_refilled(@lecture.roster, @declined, room) {
    result is not none
  }

  var crew = Crew { room, students: [] }
  for part in @roster.terms.all_parts() {
    holders = @roster.students_at(:lobby).filter(id => {
      @roster.students[id].part == part and @can_offer(:move(id, :room(room)))
    })

    prove every id, student in @lecture.roster.students {
      if @proposals.is_empty()
          and student.part == part
          and student.place == :lobby
          and @roster.has_space(room)
          and not @declined.has(:move(id, :room(room))) {
        holders.has(id)
      }
    }

    crew.students.push(try holders.min_by(id => {
      (not @needs_seat(id), not unseated.has(id), @price(:move(id, :room(room))))
    }))
  }

  crew
}

fn Draft.refill(edit self, crew: Crew) {
  proved require @can_send(crew)
  claim @extends(old self)

  for id in crew.students {
    @add(Proposal { repair: :move(id, :room(crew.room)), purpose: :refills, room: crew.room })
  }
}
