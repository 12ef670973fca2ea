// The two ways to repair a room, when each is allowed, and what each costs.
import ./parts { Part }
import ./roster { OnlinePlace, RoomId, Roster, StudentId }
import ./terms { Work }

pub type Repair =
  | move(student: StudentId, to: OnlinePlace)
  // Everyone in `from` joins `into`, which takes on its absent students too, and `from` closes.
  | merge(from: RoomId, into: RoomId)

pub fn Repair.moves(self, id: StudentId) -> Bool { self is :move(mover, _) and mover == id }

pub fn Repair.moves_into(self, room: RoomId) -> Bool { self is :move(_, to) and to == :room(room) }

pub fn Repair.merges(self, room: RoomId) -> Bool {
  self is :merge(from, into) and (room == from or room == into)
}

// A merger counts as being in the list whichever of its two rooms would close.
pub fn Repair.is_among(self, repairs: [Repair]) -> Bool {
  repairs.has(self) or (self is :merge(from, into) and repairs.has(:merge(into, from)))
}

pub type Refusal = offline | already_there | closed | finished | full | only_holder(Part)

// Says why a repair can't be made now, or returns none if it can.
pub fn refusal(roster: Roster, repair: Repair) -> Refusal? {
  match repair {
    :move(student, to) => move_refusal(roster, student, to)
    :merge(from, into) => merge_refusal(roster, from, into)
  }
}

pub fn is_allowed(roster: Roster, repair: Repair) -> Bool {
  claim result == match repair {
    :move(id, to) => id < roster.students.size
      and roster.students[id].is_connected()
      and roster.students[id].place != to
      and not takes_only_holder(roster, repair)
      and if to is :room(room) {
        roster.has_space(room)
          and (roster.has_work_left(room) or roster.students[id].place == :lobby)
      }
    :merge(from, into) => from != into
      and roster.has_work_left(from)
      and roster.has_work_left(into)
      and roster.headcount(from) + roster.headcount(into) <= roster.terms.seats
  }

  refusal(roster, repair) is none
}

// This is the brief's rule, written apart from the code that enforces it.
pub spec fn takes_only_holder(roster: Roster, repair: Repair) -> Bool {
  :move(id, _) = repair else return false
  mover = roster.students.get(id) else return false
  :room(room) = mover.place else return false
  roster.has_work_left(room) and every other, student in roster.students {
    other == id or student.place != :room(room) or student.part != mover.part
  }
}

fn move_refusal(roster: Roster, id: StudentId, to: OnlinePlace) -> Refusal? {
  if id >= roster.students.size or not roster.students[id].is_connected() { return :offline }
  if roster.students[id].place == to { return :already_there }
  if is_only_holder(roster, id) { return :only_holder(roster.students[id].part) }

  // The lobby takes anyone.
  :room(room) = to else return none
  if roster.is_finished(room) and roster.students[id].place != :lobby { return :finished }
  seat_refusal(roster, room, 1)
}

fn merge_refusal(roster: Roster, from: RoomId, into: RoomId) -> Refusal? {
  if from == into { return :already_there }
  if not roster.exists(from) { return :closed }
  if roster.is_finished(from) or roster.is_finished(into) { return :finished }
  seat_refusal(roster, into, roster.headcount(from))
}

fn seat_refusal(roster: Roster, room: RoomId, newcomers: Size) -> Refusal? {
  if not roster.exists(room) { return :closed }
  if roster.headcount(room) + newcomers > roster.terms.seats { return :full }
  none
}

// Whether this student's room would be left without a part that it needs.
pub fn is_only_holder(roster: Roster, id: StudentId) -> Bool {
  require id < roster.students.size

  student = roster.students[id]
  :room(room) = student.place else return false
  for other_id, other in roster.students {
    if other_id != id and other.place == :room(room) and other.part == student.part { return false }
  }

  roster.has_work_left(room)
}

// A student takes their notes with them, so an unfinished room loses a tenth of its progress.
// Merged rooms go back to where the slower one had got, so the other loses its lead.
pub fn work_lost(roster: Roster, repair: Repair) -> Work {
  require is_allowed(roster, repair)

  match repair {
    :move(student, _) => work_lost_with(roster, student)
    :merge(from, into) => (roster.rooms[from].progress - roster.rooms[into].progress).abs()
  }
}

// A move costs the same wherever it's to, so this is known before there's a seat to go to.
pub fn work_lost_with(roster: Roster, id: StudentId) -> Work {
  match roster.students[id].place {
    :room(from) if roster.has_work_left(from) => roster.rooms[from].progress / 10
    else => 0
  }
}
