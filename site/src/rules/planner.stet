// Finds the repairs that disturb the class least. The search is free to be wrong, since `propose`
// offers only what the rules in repairs.stet and plans.stet allow.
import ./lecture { Lecture }
import ./parts { Part }
import ./plans { can_join, is_sound }
import ./repairs { Repair, is_allowed, takes_only_holder, work_lost }
import ./roster { RoomId, Roster, StudentId, seats_per_room }

// Repairs are compared by the work that they lose, and these are added in the same units.
const price_of_uprooting = 150
const price_of_silence = 500

// A proposal that's already on screen gets this much off, so that it isn't swapped for one that's
// barely better while the instructor is reading it.
const loyalty_discount = 200

pub type Purpose = fills_gap | merges | makes_space | seats_from_lobby

// `room` is the one that the repair is for.
pub data Proposal { key repair: Repair, purpose: Purpose, room: RoomId }

pub fn Proposal.is_about(self, room: RoomId) -> Bool { @room == room or @repair.merges(room) }

pub fn plan_of(proposals: [Proposal]) -> List<Repair> { proposals.map(proposal => proposal.repair) }

// The proposals so far, and the roster as it would be if they were all approved. Planning against
// that keeps two proposals from counting on the same spare or the same seat.
type Draft {
  lecture: read Lecture,
  shown: [Proposal],
  declined: [Repair],
  roster: Roster,
  proposals: List<Proposal> = [],
}

// One way to get a room going again.
type Option { proposals: List<Proposal>, price: Int }

// The rooms that have waited longest come first, and get the first pick of the spares.
pub fn propose(
  lecture: Lecture,
  shown: [Proposal] = [],
  declined: [Repair] = [],
) -> List<Proposal> {
  claim every proposal in result { is_allowed(lecture.roster, proposal.repair) }
  claim every proposal in result { not takes_only_holder(lecture.roster, proposal.repair) }
  claim is_sound(lecture.roster, plan_of(result))
  claim every proposal in result { not declined.has(proposal.repair) }

  var offered = List<Proposal>()
  for proposal in search(lecture, shown, declined) {
    invariant is_sound(lecture.roster, plan_of(offered))

    if not declined.has(proposal.repair)
        and can_join(lecture.roster, plan_of(offered), proposal.repair) {
      offered.push(proposal)
    }
  }

  offered
}

fn search(lecture: Lecture, shown: [Proposal], declined: [Repair]) -> List<Proposal> {
  var draft = Draft { lecture, shown, declined, roster: lecture.roster }
  for room in lecture.broken_rooms() {
    if draft.is_merging(room) { continue }
    options = [draft.filling(room), draft.merger(room)].filter_map(option => option)
    best = options.min_by(option => option.price) else {
      if draft.making_space(room) is some(proposal) { draft.add(proposal) }
      continue
    }

    for proposal in best.proposals { draft.add(proposal) }
  }

  for id in lecture.roster.students_at(:lobby) {
    if draft.is_moving(id) { continue }
    room = draft.best_room_for(id) else continue
    draft.add(Proposal { repair: :move(id, room), purpose: :seats_from_lobby, room })
  }

  draft.proposals
}

fn Draft.add(edit self, proposal: Proposal) {
  if @roster.repair(proposal.repair) { @proposals.push(proposal) }
}

fn Draft.can_offer(self, repair: Repair) -> Bool {
  not @declined.has(repair) and can_join(@lecture.roster, plan_of(@proposals), repair)
}

fn Draft.is_moving(self, id: StudentId) -> Bool {
  @roster.students[id].place != @lecture.roster.students[id].place
}

fn Draft.is_merging(self, room: RoomId) -> Bool {
  @proposals.any(it => it.purpose == :merges and it.is_about(room))
}

fn Draft.is_receiving(self, room: RoomId) -> Bool {
  @proposals.any(it => it.repair.moves_into(room))
}

fn Draft.price(self, repair: Repair) -> Int {
  upheaval = match repair {
    // Leaving the lobby is a gain, and not an upheaval.
    :move(id, _) if @roster.students[id].place == :lobby => -price_of_uprooting
    :move(id, _) => price_of_uprooting + if @brings_silence(id) { price_of_silence } else { 0 }
    :merge(from, _) => price_of_uprooting * @roster.headcount(from)
  }

  discount = if @shown.any(it => it.repair == repair) { loyalty_discount } else { 0 }
  work_lost(@lecture.roster, repair) + upheaval - discount
}

// Whether this student is silent, or would leave their part to others who all are.
fn Draft.brings_silence(self, id: StudentId) -> Bool {
  if @lecture.people[id].is_silent { return true }
  student = @roster.students[id]
  room = student.room() else return false
  @roster.is_working(room) and not @roster.students_at(student.place).any(other => {
    other != id
      and @roster.students[other].part == student.part
      and not @lecture.people[other].is_silent
  })
}

// Brings in a holder of every missing part. Half a repair would use up a spare for nothing.
fn Draft.filling(self, room: RoomId) -> Option? {
  if @lacks_seats(room) { return none }
  var option = Option { proposals: [], price: 0 }
  for part in @roster.missing_parts(room) {
    moves = @spares(part).map(id => Repair.move(id, room)).filter(move => @can_offer(move))
    repair = try moves.min_by(move => @price(move))
    option.proposals.push(Proposal { repair, purpose: :fills_gap, room })
    option.price += @price(repair)
  }

  option
}

fn Draft.lacks_seats(self, room: RoomId) -> Bool {
  @lecture.roster.headcount(room) + @roster.missing_parts(room).size > seats_per_room
}

fn Draft.spares(self, part: Part) -> List<StudentId> {
  var found = List<StudentId>()
  for id, student in @roster.students {
    if student.part != part or not student.is_connected() or @is_moving(id) { continue }
    if student.room() is some(room) and @is_merging(room) { continue }
    if not repairs.is_only_holder(@roster, id) { found.push(id) }
  }

  found
}

// Joins the room with one that has all that it lacks.
fn Draft.merger(self, room: RoomId) -> Option? {
  missing = @roster.missing_parts(room)
  var options = List<Option>()
  for other in 0..@roster.rooms.size {
    if @is_merging(other) or @is_receiving(other) { continue }
    if not missing.all(part => @roster.has_holder(other, part)) { continue }
    repair = @smaller_into_larger(room, other)
    if not @can_offer(repair) { continue }

    // A merger that mends two rooms is worth twice as much.
    mended = if @roster.missing_parts(other).is_empty() { 1 } else { 2 }
    proposal = Proposal { repair, purpose: :merges, room }
    options.push(Option { proposals: [proposal], price: @price(repair) / mended })
  }

  options.min_by(option => option.price)
}

fn Draft.smaller_into_larger(self, a: RoomId, b: RoomId) -> Repair {
  (size_a, size_b) = (@lecture.roster.headcount(a), @lecture.roster.headcount(b))
  if (size_a, b) < (size_b, a) { :merge(a, b) } else { :merge(b, a) }
}

// If seats are all that a room is short of, one of its own spares can go elsewhere first.
fn Draft.making_space(self, room: RoomId) -> Proposal? {
  if @roster.headcount(room) < @lecture.roster.headcount(room) or not @lacks_seats(room) {
    return none
  }

  if @roster.missing_parts(room).any(part => @spares(part).is_empty()) { return none }
  moves = @roster.students_at(:room(room)).filter_map(id => Repair.move(id, try @best_room_for(id)))
  Proposal { repair: try moves.min_by(move => @price(move)), purpose: :makes_space, room }
}

// Someone who fills no gap goes to a complete room, where they'd best stand in for another holder.
fn Draft.best_room_for(self, id: StudentId) -> RoomId? {
  part = @roster.students[id].part
  rooms = @lecture.rooms().filter(room => {
    not @is_merging(room)
      and @lecture.roster.missing_parts(room).is_empty()
      and @can_offer(:move(id, room))
  })

  rooms.min_by(room => {
    members = @roster.students_at(:room(room))
    is_new = not @shown.any(it => it.repair == :move(id, room))
    (is_new, members.count(other => @roster.students[other].part == part), members.size)
  })
}
