// Finds the repairs that disturb the class least. The search is free to be wrong, since `propose`
// offers only what the rules in repairs.stet and plans.stet allow.
import ./lecture { Lecture }
import ./parts { Part }
import ./plans { can_join, can_keep, is_sound, leaves_spare }
import ./promises {
  can_be_mended, can_be_refilled, can_be_seated, disturbs_nobody_kept, is_first_in_line,
  is_not_idle,
}
import ./repairs { Repair, is_allowed, takes_only_holder, work_lost, work_lost_with }
import ./roster { RoomId, Roster, StudentId }

part proofs/planner

// Repairs are compared by the work that they lose, and these are added to that. They're in
// hundredths of a percent of the exercise, so they weigh the same however long it is.
const price_of_uprooting = 150
const price_of_silence = 500

// A proposal that's already on screen gets this much off, so that it isn't swapped for one that's
// barely better while the instructor is reading it.
const loyalty_discount = 200

pub type Purpose = fills_gap | merges | makes_space | refills | seats_from_lobby

// `room` is the one that the repair is for. Only the instructor sends anyone to the lobby.
pub data Proposal {
  key repair: Repair,
  purpose: Purpose,
  room: RoomId,
  // Those whom it makes space for, one for each missing part. No other proposal may disturb them.
  keeps: List<StudentId> = [],
} where repair is not :move(_, :lobby)

pub fn Proposal.is_about(self, room: RoomId) -> Bool { @room == room or @repair.merges(room) }

// Whether this is the repair that's proposed, or a move that it makes space for.
fn Proposal.leads_to(self, repair: Repair) -> Bool {
  @repair == repair or @keeps.any(id => repair == :move(id, :room(@room)))
}

pub fn kept_by(proposals: [Proposal]) -> List<StudentId> {
  proposals.flat_map(proposal => proposal.keeps)
}

pub fn plan_of(proposals: [Proposal]) -> List<Repair> { proposals.map(proposal => proposal.repair) }

// The students who are stranded in the lobby, and whom none of these proposals seats or keeps.
pub fn left_unseated(lecture: Lecture, proposals: [Proposal]) -> List<StudentId> {
  lecture.roster.students_at(:lobby).filter(id => {
    not lecture.people[id].has_finished
      and not proposals.any(it => it.repair.moves(id) or it.keeps.has(id))
  })
}

// The proposals so far, and the roster as it would be if they were all approved.
type Draft {
  lecture: read Lecture,
  shown: [Proposal],
  declined: [Repair],
  roster: Roster,
  proposals: List<Proposal> = [],
}
  claim @roster.terms == @lecture.roster.terms
  claim @roster.students.size == @lecture.roster.students.size
  claim @roster.rooms.size == @lecture.roster.rooms.size
  claim if @proposals.is_empty() { identical(@roster, @lecture.roster) }
  claim every proposal in @proposals {
    is_allowed(@lecture.roster, proposal.repair) and not proposal.repair.is_among(@declined)
  }
  claim if @proposals.first() is some(first) {
    leaves_spare(@lecture.roster, [first.repair], first.keeps)
  }

// One way to get a room going again.
type Option { proposals: List<Proposal>, price: Int }

// A holder of each part from the lobby, for an empty room.
type Crew { room: RoomId, students: List<StudentId> }

// The rooms that have waited longest come first, and get the first pick of the spares.
pub fn propose(
  lecture: Lecture,
  shown: [Proposal] = [],
  declined: [Repair] = [],
) -> List<Proposal> {
  claim every proposal in result { is_allowed(lecture.roster, proposal.repair) }
  claim every proposal in result { not takes_only_holder(lecture.roster, proposal.repair) }
  claim is_sound(lecture.roster, plan_of(result))
  claim disturbs_nobody_kept(lecture.roster, result)
  claim every proposal in result { not proposal.repair.is_among(declined) }
  claim is_not_idle(lecture, declined, result)

  var offered = List<Proposal>()
  found = search(lecture, shown, declined)
  for at, proposal in found {
    invariant offered.first() == found[..at].first()
    invariant is_sound(lecture.roster, plan_of(offered))
    invariant disturbs_nobody_kept(lecture.roster, offered)

    longer = offered + [proposal]
    if not proposal.repair.is_among(declined)
        and can_join(lecture.roster, plan_of(offered), proposal.repair)
        and can_keep(lecture.roster, plan_of(longer), kept_by(longer)) {
      prove every it in longer {
        every id in it.keeps { kept_by(longer).has(id) }
      }

      offered = longer
    }
  }

  offered
}

fn search(lecture: Lecture, shown: [Proposal], declined: [Repair]) -> List<Proposal> {
  claim is_not_idle(lecture, declined, result)
  claim if result.first() is some(first) {
    is_allowed(lecture.roster, first.repair)
      and not first.repair.is_among(declined)
      and leaves_spare(lecture.roster, [first.repair], first.keeps)
  }

  var draft = Draft { lecture, shown, declined, roster: lecture.roster }
  rooms = lecture.broken_rooms()
  for at, room in rooms {
    invariant if draft.proposals.first() is some(first) { rooms[..at].has(first.room) }
    invariant every done in rooms[..at] {
      if can_be_mended(lecture.roster, declined, done) {
        is_first_in_line(lecture, draft.proposals, done)
      }
    }

    draft.mend(room)
  }

  // Empty rooms are refilled for as long as seating the rest would leave someone stranded.
  spec mended = draft
  loop {
    invariant draft.extends(mended)

    proposals = draft.with_lobby_seated()
    unseated = left_unseated(lecture, proposals)
    if unseated.is_empty() { return proposals }
    crew = draft.best_crew(unseated) else return proposals
    draft.refill(crew)
  }
}

// If seats run short, it's those who have finished who go without.
fn Draft.with_lobby_seated(self) -> List<Proposal> {
  claim @proposals.is_empty() or result.first() == @proposals.first()
  claim if result.first() is some(first) {
    leaves_spare(@lecture.roster, [first.repair], first.keeps)
  }

  claim every proposal in result {
    is_allowed(@lecture.roster, proposal.repair) and not proposal.repair.is_among(@declined)
  }

  claim every id in 0..@roster.students.size {
    if can_be_seated(@lecture.roster, @declined, id) { not result.is_empty() }
  }

  var draft = copy self
  waiting = @lecture.roster.students_at(:lobby).sorted_by(id => @lecture.people[id].has_finished)
  for at, id in waiting {
    invariant every done in waiting[..at] {
      if can_be_seated(@lecture.roster, @declined, done) { not draft.proposals.is_empty() }
    }

    draft.seat(id)
  }

  draft.proposals
}

// Crews differ from room to room only where a move was declined.
fn Draft.best_crew(self, unseated: [StudentId]) -> Crew? {
  claim if result is some(crew) { @can_send(crew) }
  claim every room in 0..@roster.rooms.size {
    if @proposals.is_empty()
        and @roster.has_work_left(room)
        and can_be_refilled(@lecture.roster, @declined, room) {
      result is not none
    }
  }

  @lecture.rooms()
    .filter(room => @roster.has_work_left(room) and @roster.headcount(room) == 0)
    .filter_map(room => @crew_for(room, unseated))
    .min_by(crew => {
      finished = crew.students.count(id => @lecture.people[id].has_finished)
      (finished, -@roster.rooms[crew.room].progress, crew.room)
    })
}

// Unfinished holders go first, starting with those for whom there's no other seat.
fn Draft.crew_for(self, room: RoomId, unseated: [StudentId]) -> Crew? {
  claim if result is some(crew) { @can_send(crew) }
  claim if @proposals.is_empty() and can_be_refilled(@lecture.roster, @declined, room) {
    result is not none
  }

  var crew = Crew { room, students: [] }
  for part in @roster.terms.all_parts() {
    holders = @roster.students_at(:lobby).filter(id => {
      @roster.students[id].part == part and @can_offer(:move(id, :room(room)))
    })

    prove every id, student in @lecture.roster.students {
      if @proposals.is_empty()
          and student.part == part
          and student.place == :lobby
          and @roster.has_space(room)
          and not @declined.has(:move(id, :room(room))) {
        holders.has(id)
      }
    }

    crew.students.push(try holders.min_by(id => {
      (not @needs_seat(id), not unseated.has(id), @price(:move(id, :room(room))))
    }))
  }

  crew
}

fn Draft.refill(edit self, crew: Crew) {
  proved require @can_send(crew)
  claim @extends(old self)

  for id in crew.students {
    @add(Proposal { repair: :move(id, :room(crew.room)), purpose: :refills, room: crew.room })
  }
}

fn Draft.mend(edit self, room: RoomId) {
  proved require @lecture.roster.is_broken(room)
  claim @extends(old self)
  claim if old @proposals.is_empty() {
    if @proposals.first() is some(first) {
      first.room == room
    } else {
      not can_be_mended(@lecture.roster, @declined, room)
    }
  }

  if @is_merging(room) { return }
  best = @cheapest_option(room) else {
    if @making_space(room) is some(proposal) { @add(proposal) }
    return
  }

  for proposal in best.proposals { @add(proposal) }
}

fn Draft.seat(edit self, id: StudentId) {
  claim @extends(old self)
  claim if can_be_seated(@lecture.roster, @declined, id) { not @proposals.is_empty() }

  if @is_moving(id) { return }
  room = @best_room_for(id) else return
  @add(Proposal { repair: :move(id, :room(room)), purpose: :seats_from_lobby, room })
}

fn Draft.cheapest_option(self, room: RoomId) -> Option? {
  claim result == @filling(room) or result == @merger(room)
  claim if @filling(room) is some(option) { result is some(best) and best.price <= option.price }
  claim if @merger(room) is some(option) { result is some(best) and best.price <= option.price }

  [@filling(room), @merger(room)].filter_map(option => option).min_by(option => option.price)
}

fn Draft.add(edit self, proposal: Proposal) {
  proved require is_allowed(@lecture.roster, proposal.repair)
    and not proposal.repair.is_among(@declined)
  proved require if @proposals.is_empty() {
    leaves_spare(@lecture.roster, [proposal.repair], proposal.keeps)
  }

  claim @extends(old self)
  claim if old @proposals.is_empty() { @proposals == [proposal] }

  if @roster.repair(proposal.repair) { @proposals.push(proposal) }
}

fn Draft.can_offer(self, repair: Repair) -> Bool {
  claim if result {
    is_allowed(@lecture.roster, repair) and not repair.is_among(@declined)
  }

  claim if @proposals.is_empty() {
    result == (is_allowed(@lecture.roster, repair) and not repair.is_among(@declined))
  }

  plan = plan_of(@proposals)
  not repair.is_among(@declined)
    and can_join(@lecture.roster, plan, repair)
    and can_keep(@lecture.roster, plan + [repair], kept_by(@proposals))
}

fn Draft.is_moving(self, id: StudentId) -> Bool {
  @roster.students[id].place != @lecture.roster.students[id].place
}

fn Draft.is_merging(self, room: RoomId) -> Bool {
  @proposals.any(it => it.purpose == :merges and it.is_about(room))
}

fn Draft.is_receiving(self, room: RoomId) -> Bool {
  @proposals.any(it => it.repair.moves_into(room))
}

fn Draft.price(self, repair: Repair) -> Int {
  upheaval = match repair {
    // Leaving the lobby is a gain, and not an upheaval.
    :move(id, _) if @roster.students[id].place == :lobby => -price_of_uprooting
    :move(id, _) => price_of_uprooting + if @brings_silence(id) { price_of_silence } else { 0 }
    :merge(from, _) => price_of_uprooting * @roster.headcount(from)
  }

  lost = match repair {
    :move(id, _) => work_lost_with(@lecture.roster, id)
    :merge(_, _) => work_lost(@lecture.roster, repair)
  }

  discount = if @shown.any(it => it.leads_to(repair)) { loyalty_discount } else { 0 }
  lost + (upheaval - discount) * @roster.terms.whole_exercise() / 10_000
}

// Whether this student is silent, or would leave their part to others who all are.
fn Draft.brings_silence(self, id: StudentId) -> Bool {
  if @lecture.people[id].is_silent { return true }
  student = @roster.students[id]
  room = student.room() else return false
  @roster.has_work_left(room) and not @roster.students_at(student.place).any(other => {
    other != id
      and @roster.students[other].part == student.part
      and not @lecture.people[other].is_silent
  })
}

// Brings in a holder of every missing part. Half a repair would use up a spare for nothing.
fn Draft.filling(self, room: RoomId) -> Option? {
  spec missing = @roster.missing_parts(room)
  claim (result is not none)
    == (not @lacks_seats(room) and every part in missing {
      any id in 0..@roster.students.size { @can_fill(room, part, id) }
    })

  claim if result is some(option) {
    option.proposals.size == missing.size
      and option.price == option.proposals.sum(it => @price(it.repair))
      and every at, proposal in option.proposals { @is_cheapest_fill(room, missing[at], proposal) }
  }

  if @lacks_seats(room) { return none }
  var option = Option { proposals: [], price: 0 }
  for part in @roster.missing_parts(room) {
    proposal = try @cheapest_fill(room, part)
    option.price += @price(proposal.repair)
    option.proposals.push(proposal)
  }

  option
}

fn Draft.cheapest_fill(self, room: RoomId, part: Part) -> Proposal? {
  claim (result is not none) == any id in 0..@roster.students.size { @can_fill(room, part, id) }
  claim if result is some(proposal) { @is_cheapest_fill(room, part, proposal) }

  mover = try @first_choice(room, @spares(part).filter(id => @can_offer(:move(id, :room(room)))))
  Proposal { repair: :move(mover, :room(room)), purpose: :fills_gap, room }
}

fn Draft.holders_to_keep(self, room: RoomId) -> List<StudentId>? {
  spec missing = @roster.missing_parts(room)
  claim (result is not none) == every part in missing { @holder_to_keep(room, part) is not none }
  claim if result is some(keeps) {
    keeps.size == missing.size
      and every at, id in keeps { @holder_to_keep(room, missing[at]) == id }
  }

  claim if result is some(keeps) {
    every id in keeps {
      id < @roster.students.size
        and @is_spare(id, @roster.students[id].part)
        and not @roster.has_holder(room, @roster.students[id].part)
        and every other in keeps {
          other == id or @roster.students[other].part != @roster.students[id].part
        }
    }
  }

  var keeps = List<StudentId>()
  for part in @roster.missing_parts(room) { keeps.push(try @holder_to_keep(room, part)) }
  keeps
}

// The student who would fill this gap, if the room had a seat for them.
fn Draft.holder_to_keep(self, room: RoomId, part: Part) -> StudentId? {
  claim (result is not none) == any id in 0..@roster.students.size { @can_wait(room, part, id) }
  claim if result is some(chosen) {
    @can_wait(room, part, chosen) and every id in 0..@roster.students.size {
      if @can_wait(room, part, id) { @goes_before(room, chosen, id) }
    }
  }

  @first_choice(room, @spares(part).filter(id => @can_keep_for(room, id)))
}

fn Draft.can_keep_for(self, room: RoomId, id: StudentId) -> Bool {
  kept = kept_by(@proposals)
  not @declined.has(:move(id, :room(room)))
    and not kept.has(id)
    and can_keep(@lecture.roster, plan_of(@proposals), kept + [id])
}

// Someone who needs a seat goes first, even if a finished student's card is already showing.
fn Draft.first_choice(self, room: RoomId, holders: [StudentId]) -> StudentId? {
  holders.min_by(id => (not @needs_seat(id), @price(:move(id, :room(room)))))
}

fn Draft.needs_seat(self, id: StudentId) -> Bool {
  @lecture.roster.students[id].place == :lobby and not @lecture.people[id].has_finished
}

fn Draft.lacks_seats(self, room: RoomId) -> Bool {
  @lecture.roster.headcount(room) + @roster.missing_parts(room).size > @roster.terms.seats
}

fn Draft.spares(self, part: Part) -> List<StudentId> {
  claim every id: StudentId { result.has(id) == @is_spare(id, part) }

  var found = List<StudentId>()
  for id, student in @roster.students {
    if student.part != part or not student.is_connected() or @is_moving(id) { continue }
    if student.room() is some(room) and @is_merging(room) { continue }
    if not repairs.is_only_holder(@roster, id) { found.push(id) }
  }

  found
}

// Joins the room with one that has all that it lacks.
fn Draft.merger(self, room: RoomId) -> Option? {
  claim every other in 0..@roster.rooms.size {
    if @can_merge(room, other) {
      result is some(best) and best.price <= @merger_price(room, other)
    }
  }

  claim if result is some(best) {
    any other in 0..@roster.rooms.size { @is_merger(room, other, best) }
  }

  missing = @roster.missing_parts(room)
  var options = List<Option>()
  for other in 0..@roster.rooms.size {
    invariant every done in 0..other {
      if @can_merge(room, done) {
        any option in options { option.price == @merger_price(room, done) }
      }
    }

    invariant every option in options {
      any done in 0..other { @is_merger(room, done, option) }
    }

    if @is_merging(other) or @is_receiving(other) { continue }
    if not missing.all(part => @roster.has_holder(other, part)) { continue }
    repair = @smaller_into_larger(room, other)
    if not @can_offer(repair) { continue }

    // A merger that mends two rooms is worth twice as much.
    mended = if @roster.missing_parts(other).is_empty() { 1 } else { 2 }
    proposal = Proposal { repair, purpose: :merges, room }
    options.push(Option { proposals: [proposal], price: @price(repair) / mended })
  }

  options.min_by(option => option.price)
}

fn Draft.smaller_into_larger(self, a: RoomId, b: RoomId) -> Repair {
  (size_a, size_b) = (@lecture.roster.headcount(a), @lecture.roster.headcount(b))
  if (size_a, b) < (size_b, a) { :merge(a, b) } else { :merge(b, a) }
}

// If seats are all that a room is short of, one of its own spares can go elsewhere first.
fn Draft.making_space(self, room: RoomId) -> Proposal? {
  claim if result is some(proposal) {
    proposal.room == room
      and proposal.repair == @cheapest_way_out(room)
      and proposal.keeps == @holders_to_keep(room)
  }

  claim if @can_make_space(room) { result is not none }
  claim if result is some(proposal) and @proposals.is_empty() {
    leaves_spare(@lecture.roster, [proposal.repair], proposal.keeps)
  }

  if @roster.headcount(room) < @lecture.roster.headcount(room) or not @lacks_seats(room) {
    return none
  }

  keeps = try @holders_to_keep(room)
  Proposal { repair: try @cheapest_way_out(room), purpose: :makes_space, room, keeps }
}

fn Draft.cheapest_way_out(self, room: RoomId) -> Repair? {
  claim if result is some(repair) {
    @can_offer(repair)
      and repair is :move(id, :room(_))
      and @roster.students.get(id)?.place == :room(room)
  }

  // Nobody else in the room could have been sent for less.
  claim every id, student in @roster.students {
    if student.place == :room(room) and @best_room_for(id) is some(to) {
      result is some(repair) and @price(repair) <= @price(:move(id, :room(to)))
    }
  }

  moves = @roster.students_at(:room(room))
    .filter_map(id => Repair.move(id, :room(try @best_room_for(id))))

  // Without this step, the proof that the move is the cheapest only just passes.
  prove every id, student in @roster.students {
    if student.place == :room(room) and @best_room_for(id) is some(to) {
      moves.has(:move(id, :room(to)))
    }
  }

  moves.min_by(move => @price(move))
}

// Someone who fills no gap goes to a complete room, where they'd best stand in for another holder.
// Failing that, someone in the lobby goes to the finished room that has the fewest people now.
fn Draft.best_room_for(self, id: StudentId) -> RoomId? {
  claim if result is some(room) {
    @can_offer(:move(id, :room(room))) and @lecture.roster.missing_parts(room).is_empty()
  }

  claim every room in 0..@roster.rooms.size {
    if not @is_merging(room)
        and @lecture.roster.missing_parts(room).is_empty()
        and @can_offer(:move(id, :room(room))) {
      result is not none
    }
  }

  claim if result is some(room) and @lecture.roster.is_finished(room) { @is_last_resort(id, room) }

  part = @roster.students[id].part
  rooms = @lecture.rooms().filter(room => {
    not @is_merging(room)
      and @lecture.roster.missing_parts(room).is_empty()
      and @can_offer(:move(id, :room(room)))
  })

  rooms.min_by(room => {
    members = @roster.students_at(:room(room))
    is_new = not @shown.any(it => it.repair == :move(id, :room(room)))
    if @lecture.roster.is_finished(room) {
      return (true, is_new, 0, @lecture.roster.headcount(room))
    }

    (false, is_new, members.count(other => @roster.students[other].part == part), members.size)
  })
}
