// The first step: a broken room's gaps are filled with spares, or it merges, whichever is cheaper.
part of planner

// One way to get a room going again.
type Option { proposals: List<Proposal>, price: Int }

fn Draft.mend(edit self, room: RoomId) {
  proved require @lecture.roster.is_broken(room)
  claim @extends(old self)
  claim if old @proposals.is_empty() {
    if @proposals.first() is some(first) {
      first.room == room
    } else {
      not can_be_mended(@lecture.roster, @declined, room)
    }
  }

  if @is_merging(room) { return }
  best = @cheapest_option(room) else {
    if @making_space(room) is some(proposal) { @add(proposal) }
    return
  }

  for proposal in best.proposals { @add(proposal) }
}

fn Draft.cheapest_option(self, room: RoomId) -> Option? {
  claim result == @filling(room) or result == @merger(room)
  claim if @filling(room) is some(option) { result is some(best) and best.price <= option.price }
  claim if @merger(room) is some(option) { result is some(best) and best.price <= option.price }

  [@filling(room), @merger(room)].filter_map(option => option).min_by(option => option.price)
}

// Brings in a holder of every missing part. Half a repair would use up a spare for nothing.
fn Draft.filling(self, room: RoomId) -> Option? {
  spec missing = @roster.missing_parts(room)
  claim (result is not none)
    == (not @lacks_seats(room) and every part in missing {
      any id in 0..@roster.students.size { @can_fill(room, part, id) }
    })

  claim if result is some(option) {
    option.proposals.size == missing.size
      and option.price == option.proposals.sum(it => @price(it.repair))
      and every at, proposal in option.proposals { @is_cheapest_fill(room, missing[at], proposal) }
  }

  if @lacks_seats(room) { return none }
  var option = Option { proposals: [], price: 0 }
  for part in @roster.missing_parts(room) {
    proposal = try @cheapest_fill(room, part)
    option.price += @price(proposal.repair)
    option.proposals.push(proposal)
  }

  option
}

fn Draft.lacks_seats(self, room: RoomId) -> Bool {
  @lecture.roster.headcount(room) + @roster.missing_parts(room).size > @roster.terms.seats
}

fn Draft.cheapest_fill(self, room: RoomId, part: Part) -> Proposal? {
  claim (result is not none) == any id in 0..@roster.students.size { @can_fill(room, part, id) }
  claim if result is some(proposal) { @is_cheapest_fill(room, part, proposal) }

  mover = try @first_choice(room, @spares(part).filter(id => @can_offer(:move(id, :room(room)))))
  Proposal { repair: :move(mover, :room(room)), purpose: :fills_gap, room }
}

fn Draft.spares(self, part: Part) -> List<StudentId> {
  claim every id: StudentId { result.has(id) == @is_spare(id, part) }

  var found = List<StudentId>()
  for id, student in @roster.students {
    if student.part != part or not student.is_connected() or @is_moving(id) { continue }
    if student.room() is some(room) and @is_merging(room) { continue }
    if not repairs.is_only_holder(@roster, id) { found.push(id) }
  }

  found
}

// Someone who needs a seat goes first, even if a finished student's card is already showing.
fn Draft.first_choice(self, room: RoomId, holders: [StudentId]) -> StudentId? {
  holders.min_by(id => (not @needs_seat(id), @price(:move(id, :room(room)))))
}

// Joins the room with one that has all that it lacks.
fn Draft.merger(self, room: RoomId) -> Option? {
  claim every other in 0..@roster.rooms.size {
    if @can_merge(room, other) {
      result is some(best) and best.price <= @merger_price(room, other)
    }
  }

  claim if result is some(best) {
    any other in 0..@roster.rooms.size { @is_merger(room, other, best) }
  }

  missing = @roster.missing_parts(room)
  var options = List<Option>()
  for other in 0..@roster.rooms.size {
    invariant every done in 0..other {
      if @can_merge(room, done) {
        any option in options { option.price == @merger_price(room, done) }
      }
    }

    invariant every option in options {
      any done in 0..other { @is_merger(room, done, option) }
    }

    if @is_merging(other) or @is_receiving(other) { continue }
    if not missing.all(part => @roster.has_holder(other, part)) { continue }
    repair = @smaller_into_larger(room, other)
    if not @can_offer(repair) { continue }

    // A merger that mends two rooms is worth twice as much.
    mended = if @roster.missing_parts(other).is_empty() { 1 } else { 2 }
    proposal = Proposal { repair, purpose: :merges, room }
    options.push(Option { proposals: [proposal], price: @price(repair) / mended })
  }

  options.min_by(option => option.price)
}

fn Draft.smaller_into_larger(self, a: RoomId, b: RoomId) -> Repair {
  (size_a, size_b) = (@lecture.roster.headcount(a), @lecture.roster.headcount(b))
  if (size_a, b) < (size_b, a) { :merge(a, b) } else { :merge(b, a) }
}
