// The terms in which the search's steps claim to overlook nothing, and to take the cheapest.
// They're in the order of those steps.
part of planner

// The earlier draft's first proposal is still first.
spec fn Draft.extends(self, earlier: Draft) -> Bool {
  identical(@lecture, earlier.lecture)
    and @declined == earlier.declined
    and (earlier.proposals.is_empty() or @proposals.first() == earlier.proposals.first())
}

spec fn Draft.can_fill(self, room: RoomId, part: Part, id: StudentId) -> Bool {
  @is_spare(id, part) and @can_offer(:move(id, :room(room)))
}

// Any holder is a spare unless their room needs them or is merging, or they're already moving. It
// doesn't matter whether their room is broken.
spec fn Draft.is_spare(self, id: StudentId, part: Part) -> Bool {
  student = @roster.students.get(id) else return false
  student.part == part and not @is_moving(id) and match student.place {
    :offline(_) => false
    :lobby => true
    :room(room) => not @is_merging(room) and not takes_only_holder(@roster, :move(id, :room(room)))
  }
}

spec fn Draft.is_cheapest_fill(self, room: RoomId, part: Part, proposal: Proposal) -> Bool {
  :move(chosen, _) = proposal.repair else return false
  proposal == Proposal { repair: :move(chosen, :room(room)), purpose: :fills_gap, room }
    and @can_fill(room, part, chosen)
    and every id in 0..@roster.students.size {
      if @can_fill(room, part, id) { @goes_before(room, chosen, id) }
    }
}

// The only cheaper student who may be passed over is one in the lobby who has finished, and they're
// always passed over for one there who hasn't.
spec fn Draft.goes_before(self, room: RoomId, chosen: StudentId, id: StudentId) -> Bool {
  (@needs_seat(chosen) or not @needs_seat(id))
    and (@price(:move(chosen, :room(room))) <= @price(:move(id, :room(room)))
      or (@needs_seat(chosen)
        and @roster.students[id].place == :lobby
        and @lecture.people[id].has_finished))
}

spec fn Draft.can_merge(self, room: RoomId, other: RoomId) -> Bool {
  not @is_merging(other)
    and not @is_receiving(other)
    and @can_offer(@smaller_into_larger(room, other))
    and every part in @roster.missing_parts(room) { @roster.has_holder(other, part) }
}

spec fn Draft.is_merger(self, room: RoomId, other: RoomId, option: Option) -> Bool {
  @can_merge(room, other)
    and option.price == @merger_price(room, other)
    and option.proposals
      == [Proposal { repair: @smaller_into_larger(room, other), purpose: :merges, room }]
}

spec fn Draft.merger_price(self, room: RoomId, other: RoomId) -> Int {
  price = @price(@smaller_into_larger(room, other))
  if @roster.missing_parts(other).is_empty() { price } else { price / 2 }
}

// Seats are all that the room is short of, nobody is leaving it yet, and somebody could.
spec fn Draft.can_make_space(self, room: RoomId) -> Bool {
  @lacks_seats(room)
    and @roster.headcount(room) >= @lecture.roster.headcount(room)
    and (every part in @roster.missing_parts(room) {
      any id in 0..@roster.students.size { @can_wait(room, part, id) }
    })
    and any id, student in @roster.students {
      student.place == :room(room) and @best_room_for(id) is not none
    }
}

spec fn Draft.can_wait(self, room: RoomId, part: Part, id: StudentId) -> Bool {
  @is_spare(id, part) and @can_keep_for(room, id)
}

spec fn Draft.can_send(self, crew: Crew) -> Bool {
  every id in crew.students {
    is_allowed(@lecture.roster, :move(id, :room(crew.room)))
      and not @declined.has(:move(id, :room(crew.room)))
  }
}

// Every room that could seat this student has finished. Unless this one's card is showing, none has
// fewer people, or as few and a lower number.
spec fn Draft.is_last_resort(self, id: StudentId, room: RoomId) -> Bool {
  roster = @lecture.roster
  is_shown = any it in @shown { it.repair == :move(id, :room(room)) }
  every other in 0..roster.rooms.size {
    if not @is_merging(other)
        and roster.missing_parts(other).is_empty()
        and @can_offer(:move(id, :room(other))) {
      roster.is_finished(other)
        and (is_shown or (roster.headcount(room), room) <= (roster.headcount(other), other))
    }
  }
}
