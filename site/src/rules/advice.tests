// Checks the planner's whole list against a plain search, which tries every student and every room.
import ./drawn { Situation, situations }
import ./helpers { run_until }
import ./lecture { Lecture }
import ./parts { Part }
import ./planner { Proposal, Purpose }
import ./repairs { Repair }
import ./roster { RoomId, Roster, StudentId }
import ./script { Scenario }
import ./plans

// The proposals that have been checked so far, whom they keep, and the class as it would be after
// them.
data Audit { it: Situation, plan: List<Repair> = [], kept: List<StudentId> = [], after: Roster }

fn Audit.now(self) -> read Roster { @it.lecture.roster }

fn Audit.accept(edit self, proposals: [Proposal]) {
  for proposal in proposals {
    expect @after.repair(proposal.repair)
    @plan.push(proposal.repair)
    @kept.extend(proposal.keeps)
  }
}

fn Audit.is_merging(self, room: RoomId) -> Bool { @plan.any(repair => repair.merges(room)) }

// plans.tests checks can_join against every order of approval.
fn Audit.is_open(self, repair: Repair) -> Bool {
  if repair is :move(id, _) and @now().students[id].room() is some(room) and @is_merging(room) {
    return false
  }

  if repair is :merge(from, into) and @it.declined.has(:merge(into, from)) { return false }
  not @it.declined.has(repair)
    and plans.can_join(@now(), @plan, repair)
    and not @disturbs_kept(repair)
}

fn Audit.disturbs_kept(self, repair: Repair) -> Bool {
  match repair {
    :move(id, _) => not @could_be_spared(id)
    :merge(from, _) => @kept.any(id => @now().students[id].place == :room(from))
  }
}

// Prices are in work, and this is so many thousandths of the exercise.
fn Audit.share(self, thousandths: Int) -> Int {
  @now().terms.exercise_seconds * 20 * thousandths / 1000
}

fn Audit.price(self, repair: Repair) -> Int {
  named = @it.shown.flat_map(
    card => [card.repair] + card.keeps.map(id => Repair.move(id, :room(card.room)))
  )
  discount = if named.has(repair) { @share(20) } else { 0 }
  match repair {
    :move(id, _) => @move_price(id) - discount
    :merge(from, into) => {
      lead = (@now().rooms[from].progress - @now().rooms[into].progress).abs()
      price = lead + @share(15) * @after.headcount(from) - discount
      mends_both = [from, into].all(room => @it.lecture.status(room) == :broken)
      if mends_both { price / 2 } else { price }
    }
  }
}

fn Audit.move_price(self, id: StudentId) -> Int {
  room = @now().students[id].room() else return -@share(15)
  if @now().is_finished(room) { return @share(15) }
  talkers = @after.students_at(:room(room)).filter(other => {
    @after.students[other].part == @after.students[id].part
      and not @it.lecture.people[other].is_silent
  })

  is_awkward = not talkers.has(id) or talkers.size == 1
  @now().rooms[room].progress / 10 + @share(15) + if is_awkward { @share(50) } else { 0 }
}

fn Audit.holders(self, part: Part) -> List<StudentId> {
  List
    .filled_by(@now().students.size, id => Size(id))
    .filter(id => @now().students[id].part == part)
}

fn Audit.lobby(self, has_finished: Bool) -> List<StudentId> {
  @now().students_at(:lobby).filter(id => @it.lecture.people[id].has_finished == has_finished)
}

// Whoever could bring this part, given a seat. In the lobby, those who have finished give way to
// the others.
fn Audit.fillers(self, room: RoomId, part: Part) -> List<StudentId> {
  able = @holders(part)
    .filter(id => @could_be_spared(id) and not @it.declined.has(:move(id, :room(room))))
  (unfinished, finished) = (@lobby(false), @lobby(true))
  if able.any(id => unfinished.has(id)) { able.filter(id => not finished.has(id)) } else { able }
}

// Every set of moves that brings in each missing part, and every merger that does.
fn Audit.ways_to_mend(self, room: RoomId) -> List<List<Repair>> {
  missing = @now().missing_parts(room)
  var ways: List<List<Repair>> = if @now().headcount(room) + missing.size <= @now().terms.seats {
    [[]]
  } else {
    []
  }

  for part in missing {
    moves = @fillers(room, part).map(id => Repair.move(id, :room(room)))
    ways = ways.flat_map(way => moves.map(move => way + [move]))
  }

  for other in @it.lecture.rooms() {
    // The smaller room moves, or the later one if they're the same size.
    (mine, theirs) = (@now().headcount(room), @now().headcount(other))
    is_guest = mine < theirs or (mine == theirs and room > other)
    merger: Repair = if is_guest { :merge(room, other) } else { :merge(other, room) }
    if @is_open(merger) and missing.all(part => @now().has_holder(other, part)) {
      ways.push([merger])
    }
  }

  ways
}

// The best room for a student who fills no gap, which is the one that's showing if it still can be.
fn Audit.best_seat(self, id: StudentId) -> Repair? {
  rooms = @it.lecture.rooms().filter(room => {
    @it.lecture.status(room) is :working | :stuck and @is_open(:move(id, :room(room)))
  })

  kept = rooms.filter(room => @it.shown.any(shown => shown.repair == :move(id, :room(room))))
  holders = @holders(@now().students[id].part)
  room = try (if kept.is_empty() { rooms } else { kept }).min_by(room => {
    (@after.students_at(:room(room)).count(other => holders.has(other)), @after.headcount(room))
  })

  :move(id, :room(room))
}

// The last resort for someone in the lobby.
fn Audit.finished_seat(self, id: StudentId) -> Repair? {
  moves = @it.lecture.rooms()
    .filter(room => @it.lecture.status(room) == :finished and @is_open(:move(id, :room(room))))
    .sorted_by(room => (@it.lecture.members(room).size, room))
    .map(room => Repair.move(id, :room(room)))
  moves.first_where(move => @it.shown.any(shown => shown.repair == move)) else moves.first()
}

// Gives each student in the lobby the best seat that's left, the unfinished first.
fn Audit.seat_lobby(edit self) -> List<Proposal> {
  var proposals = List<Proposal>()
  for id in @lobby(false) + @lobby(true) {
    repair = (@best_seat(id) else @finished_seat(id)) else continue
    :move(_, :room(room)) = repair else continue
    proposals.push(Proposal { repair, purpose: :seats_from_lobby, room })
    @accept(proposals[proposals.size - 1..])
  }

  proposals
}

// The moves into the next empty room, or none if no room is needed or the lobby lacks a part.
fn Audit.next_refill(self) -> List<Proposal>? {
  var otherwise = copy self
  _ = otherwise.seat_lobby()
  left_out = @lobby(false).filter(id => {
    not @kept.has(id) and not otherwise.plan.any(repair => repair.moves(id))
  })

  if left_out.is_empty() { return none }

  var best: List<Proposal>? = none, best_score = (-1, 0)
  for room in @it.lecture.rooms() {
    if @it.lecture.status(room) != :empty or @after.headcount(room) > 0 { continue }
    queue = [left_out, @lobby(false), @lobby(true)].flat_map(ids => {
      ids
        .filter(id => @is_open(:move(id, :room(room))))
        .sorted_by(id => @price(:move(id, :room(room))))
    })

    crew = @now().terms
      .all_parts()
      .filter_map(part => { queue.first_where(id => @holders(part).has(id)) })

    score = (crew.count(id => @lobby(false).has(id)), @now().rooms[room].progress)
    if crew.size == @now().terms.parts.size and score > best_score {
      best = crew.map(id => Proposal { repair: :move(id, :room(room)), purpose: :refills, room })
      best_score = score
    }
  }

  best
}

fn Audit.ways_to_make_space(self, room: RoomId) -> List<List<Repair>> {
  (missing, size) = (@now().missing_parts(room), @now().headcount(room))
  if size + missing.size <= @now().terms.seats or @after.headcount(room) < size { return [] }
  if missing.any(part => @fillers(room, part).is_empty()) { return [] }
  @now().students_at(:room(room)).filter_map(id => @best_seat(id)).map(move => [move])
}

// Nobody who's moving or kept can be spared, or can stand in for another.
fn Audit.could_be_spared(self, id: StudentId) -> Bool {
  student = @now().students[id]
  free = @now().students_at(student.place).filter(other => {
    not @kept.has(other) and not @plan.any(repair => repair.moves(other))
  })

  if not student.is_connected() or not free.has(id) { return false }
  room = student.room() else return true
  not @is_merging(room)
    and (@now().is_finished(room) or free.count(other => @now().students[other] == student) > 1)
}

fn Audit.to_keep(self, room: RoomId) -> List<StudentId> {
  @now().missing_parts(room).filter_map(part => {
    @fillers(room, part).min_by(id => @price(:move(id, :room(room))))
  })
}

fn Audit.expect_cheapest(self, proposals: [Proposal], ways: [List<Repair>]) {
  chosen = proposals.map(proposal => proposal.repair)
  if ways.is_empty() {
    expect chosen.is_empty()
    return
  }

  expect ways.has(chosen)
  expect chosen.sum(it => @price(it)) == ways.map(way => way.sum(it => @price(it))).min()
}

fn expect_best_advice(it: Situation) {
  advice = it.advice()
  var audit = Audit { it, after: it.lecture.roster }
  broken = it.lecture.rooms().filter(room => it.lecture.status(room) == :broken)
  for room in broken.sorted_by(room => it.lecture.troubles[room].broken_since else 0) {
    if audit.is_merging(room) { continue }
    proposals = advice.filter(proposal => proposal.room == room)
    ways = audit.ways_to_mend(room)
    audit.expect_cheapest(
      proposals,
      if ways.is_empty() { audit.ways_to_make_space(room) } else { ways },
    )
    for proposal in proposals {
      mending: Purpose = if proposal.repair is :merge(_, _) { :merges } else { :fills_gap }
      expect proposal.purpose == if ways.is_empty() { :makes_space } else { mending }
      expect proposal.keeps == if ways.is_empty() { audit.to_keep(room) } else { [] }
    }

    audit.accept(proposals)
  }

  while audit.next_refill() is some(proposals) {
    expect proposals.all(proposal => advice.has(proposal))
    audit.accept(proposals)
  }

  expect audit.seat_lobby().all(proposal => advice.has(proposal))

  expect advice.map(proposal => proposal.repair) == audit.plan
}

test "each room in turn gets the cheapest repair that's left, and then the lobby is seated" (
  seed: Int,
) {
  for it in situations(seed) { expect_best_advice(it) }
}

test "the same goes for a whole class, left alone in a blackout or on flaky Wi-Fi" {
  lecture = Lecture(script.write(each(Scenario.blackout, Scenario.flaky), each(1, 2)))
  var it = Situation { lecture, shown: [], declined: [] }
  var longest = 0
  for time in [200, 400, 600] {
    run_until(edit it.lecture, time)
    expect_best_advice(it)
    it.shown = it.advice()
    longest = max(longest, it.shown.size)
  }

  expect longest > 15
}
