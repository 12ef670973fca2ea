// The first step's last resort: a broken room that has too few seats sends a spare elsewhere, and
// students are kept to fill its gaps once there's space.
part of planner

// If seats are all that a room is short of, one of its own spares can go elsewhere first.
fn Draft.making_space(self, room: RoomId) -> Proposal? {
  claim if result is some(proposal) {
    proposal.room == room
      and proposal.repair == @cheapest_way_out(room)
      and proposal.keeps == @holders_to_keep(room)
  }

  claim if @can_make_space(room) { result is not none }
  claim if result is some(proposal) and @proposals.is_empty() {
    leaves_spare(@lecture.roster, [proposal.repair], proposal.keeps)
  }

  if @roster.headcount(room) < @lecture.roster.headcount(room) or not @lacks_seats(room) {
    return none
  }

  keeps = try @holders_to_keep(room)
  Proposal { repair: try @cheapest_way_out(room), purpose: :makes_space, room, keeps }
}

fn Draft.holders_to_keep(self, room: RoomId) -> List<StudentId>? {
  spec missing = @roster.missing_parts(room)
  claim (result is not none) == every part in missing { @holder_to_keep(room, part) is not none }
  claim if result is some(keeps) {
    keeps.size == missing.size
      and every at, id in keeps { @holder_to_keep(room, missing[at]) == id }
  }

  claim if result is some(keeps) {
    every id in keeps {
      id < @roster.students.size
        and @is_spare(id, @roster.students[id].part)
        and not @roster.has_holder(room, @roster.students[id].part)
        and every other in keeps {
          other == id or @roster.students[other].part != @roster.students[id].part
        }
    }
  }

  var keeps = List<StudentId>()
  for part in @roster.missing_parts(room) { keeps.push(try @holder_to_keep(room, part)) }
  keeps
}

// The student who would fill this gap, if the room had a seat for them.
fn Draft.holder_to_keep(self, room: RoomId, part: Part) -> StudentId? {
  claim (result is not none) == any id in 0..@roster.students.size { @can_wait(room, part, id) }
  claim if result is some(chosen) {
    @can_wait(room, part, chosen) and every id in 0..@roster.students.size {
      if @can_wait(room, part, id) { @goes_before(room, chosen, id) }
    }
  }

  @first_choice(room, @spares(part).filter(id => @can_keep_for(room, id)))
}

fn Draft.can_keep_for(self, room: RoomId, id: StudentId) -> Bool {
  kept = kept_by(@proposals)
  not @declined.has(:move(id, :room(room)))
    and not kept.has(id)
    and can_keep(@lecture.roster, plan_of(@proposals), kept + [id])
}

fn Draft.cheapest_way_out(self, room: RoomId) -> Repair? {
  claim if result is some(repair) {
    @can_offer(repair)
      and repair is :move(id, :room(_))
      and @roster.students.get(id)?.place == :room(room)
  }

  // Nobody else in the room could have been sent for less.
  claim every id, student in @roster.students {
    if student.place == :room(room) and @best_room_for(id) is some(to) {
      result is some(repair) and @price(repair) <= @price(:move(id, :room(to)))
    }
  }

  moves = @roster.students_at(:room(room))
    .filter_map(id => Repair.move(id, :room(try @best_room_for(id))))

  // Without this step, the proof that the move is the cheapest only just passes.
  prove every id, student in @roster.students {
    if student.place == :room(room) and @best_room_for(id) is some(to) {
      moves.has(:move(id, :room(to)))
    }
  }

  moves.min_by(move => @price(move))
}
