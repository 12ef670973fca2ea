// Who is where, and how far each room has got. Only this file can change a Roster, so the claims
// here hold whatever the simulation or the instructor does.
import ./breakups
import ./parts { Part }
import ./repairs { Repair }
import ./terms { Terms, Work }

// Students and rooms are known by their positions in the roster's lists.
pub type StudentId = Size
pub type RoomId = Size

// The brief's rule: every connected student is in exactly one room or the lobby. A student has one
// Place, so nobody can be in two rooms, or be connected and nowhere. While they're offline, `group`
// is the room that their group is now in.
pub type Place = lobby | room(RoomId) | offline(group: RoomId?)

// A room or the lobby, which is all that a student can be moved to or drop out of.
pub type OnlinePlace = Place where it is not :offline(_)

pub data Student { part: Part, place: Place }
pub type Closure = merger | break_up
pub data Room { progress: Work = 0, closed_by: Closure? = none }

pub type Roster {
  pub readonly terms: Terms,
  pub readonly students: List<Student>,
  pub readonly rooms: List<Room>,
}
  claim every room in @rooms { room.progress <= @terms.whole_exercise() }
  // Nobody is in a room that doesn't exist, or that has closed.
  claim every student in @students {
    if student.place is :room(room) { room < @rooms.size and @rooms[room].is_open() }
  }
  // An absent student's group is always in an open room, however many mergers it has been through.
  claim every student in @students {
    if student.place is :offline(some(room)) { room < @rooms.size and @rooms[room].is_open() }
  }
  // No room has more people than seats.
  claim every room: RoomId { count_in(@students, room) <= @terms.seats }

fn count_in(students: [Student], room: RoomId) -> Size {
  students.count(student => student.place == :room(room))
}

pub fn Room.is_open(self) -> Bool { @closed_by is none }

pub fn Student.is_connected(self) -> Bool { @place is not :offline(_) }

pub fn Student.room(self) -> RoomId? {
  if @place is :room(room) { room } else { none }
}

// Opens a room for each group. Anyone for whom there's no seat starts in the lobby.
pub fn Roster.new(terms: Terms, groups: [List<Part>]) -> Roster {
  claim result.terms == terms and result.rooms.size == groups.size
  claim every student in result.students { student.is_connected() }
  claim result.students.map(student => student.part) == groups.flat_map(group => group)
  claim if every group in groups { group.size <= terms.seats } { result.has_seated(groups) }

  var roster = Roster { terms, students: [], rooms: groups.map(_ => Room {}) }
  for room, group in groups {
    invariant roster.students.map(it => it.part) == groups[..room].flat_map(it => it)
    invariant if every it in groups { it.size <= terms.seats } { roster.has_seated(groups[..room]) }

    roster.enroll(group, room)
  }

  roster
}

// Each of these groups has its room, with all its parts, and nobody is anywhere else.
pub spec fn Roster.has_seated(self, groups: [List<Part>]) -> Bool {
  (every student in @students { student.place is :room(room) and room < groups.size })
    and every room, group in groups {
      @headcount(room) == group.size and every part in group { @has_holder(room, part) }
    }
}

fn Roster.enroll(edit self, group: [Part], room: RoomId) {
  claim @terms == old @terms and @rooms == old @rooms
  claim if every it in old @students { it.is_connected() } {
    every it in @students { it.is_connected() }
  }

  claim @students.map(it => it.part) == (old @students).map(it => it.part) + group
  claim if @exists(room) and (old self).headcount(room) + group.size <= @terms.seats {
    @students == old @students + group.map(part => Student { part, place: :room(room) })
  }

  for part in group {
    @students.push(Student { part, place: if @has_space(room) { :room(room) } else { :lobby } })
  }
}

pub fn Roster.exists(self, room: RoomId) -> Bool { room < @rooms.size and @rooms[room].is_open() }

pub fn Roster.is_finished(self, room: RoomId) -> Bool {
  @exists(room) and @rooms[room].progress == @terms.whole_exercise()
}

// The room is open and unfinished, though it may be red, stuck or empty. Only such a room needs
// every part.
pub fn Roster.has_work_left(self, room: RoomId) -> Bool {
  @exists(room) and @rooms[room].progress < @terms.whole_exercise()
}

pub fn Roster.headcount(self, room: RoomId) -> Size { count_in(@students, room) }

pub fn Roster.has_space(self, room: RoomId) -> Bool {
  @exists(room) and @headcount(room) < @terms.seats
}

pub fn Roster.has_holder(self, room: RoomId, part: Part) -> Bool {
  @students.any(student => student.place == :room(room) and student.part == part)
}

// Someone is in this room, and it can't finish.
pub spec fn Roster.is_broken(self, room: RoomId) -> Bool {
  @has_work_left(room)
    and @headcount(room) > 0
    and any part in 0..@terms.parts.size { not @has_holder(room, part) }
}

pub fn Roster.missing_parts(self, room: RoomId) -> List<Part> {
  claim every part: Part {
    result.has(part)
      == (part < @terms.parts.size and @has_work_left(room) and not @has_holder(room, part))
  }

  if not @has_work_left(room) { return [] }
  @terms.all_parts().filter(part => not @has_holder(room, part))
}

// Lists the students in a room or in the lobby, each of them once.
pub fn Roster.students_at(self, place: Place) -> List<StudentId> {
  claim every id, student in @students { result.has(id) == (student.place == place) }
  claim every id in result { id < @students.size }
  claim every i in 1..result.size { result[i - 1] < result[i] }

  var found = List<StudentId>()
  for id, student in @students {
    if student.place == place { found.push(id) }
  }

  found
}

pub fn Roster.disconnect(edit self, id: StudentId) {
  require id < @students.size
  claim not @students[id].is_connected()
  claim if old @students[id].place is :room(room) { @students[id].place == :offline(room) }
  claim only_moves(id, old self, self)

  if @students[id].is_connected() { @students[id].place = :offline(@students[id].room()) }
}

// The brief's rule: a returning student rejoins their group, if it still exists and has space.
pub fn Roster.reconnect(edit self, id: StudentId) {
  require id < @students.size
  claim @students[id].place == match old @students[id].place {
    :offline(some(room))
      if old @students.count(other => other.place == :room(room)) < @terms.seats => :room(room)
    :offline(_) => :lobby
    else => old @students[id].place
  }

  claim only_moves(id, old self, self)

  :offline(group) = @students[id].place else return
  @students[id].place = match group {
    some(room) if @has_space(room) => :room(room)
    else => :lobby
  }
}

spec fn only_moves(id: StudentId, before: Roster, after: Roster) -> Bool {
  after.terms == before.terms
    and after.rooms == before.rooms
    and after.students.size == before.students.size
    and every other, student in before.students {
      after.students[other].part == student.part
        and (other == id or after.students[other].place == student.place)
    }
}

// A room that lacks a part gets nowhere, however hard it works.
pub fn Roster.work(edit self, room: RoomId, amount: Work) {
  claim @students == old @students
  claim if any part in 0..@terms.parts.size { not @has_holder(room, part) } { @rooms == old @rooms }
  claim @only_advances(old self)

  if @has_work_left(room) and @missing_parts(room).is_empty() {
    @rooms[room].progress = min(@rooms[room].progress + amount, @terms.whole_exercise())
  }
}

// No room has opened, closed or been set back, and none that lacked a part has got any further.
pub spec fn Roster.only_advances(self, before: Roster) -> Bool {
  @terms == before.terms and @rooms.size == before.rooms.size and every room, was in before.rooms {
    @rooms[room].closed_by == was.closed_by
      and @rooms[room].progress >= was.progress
      and (@rooms[room] == was
        or every part in 0..@terms.parts.size { before.has_holder(room, part) })
  }
}

// Makes a repair if it's allowed right now, whoever proposed it and however long ago.
pub fn Roster.repair(edit self, repair: Repair) -> Bool {
  claim result == repairs.is_allowed(old self, repair)
  claim if not result { identical(self, old self) }
  claim @terms == old @terms
  claim @students.size == old @students.size and @rooms.size == old @rooms.size
  claim if result {
    every id, student in old @students {
      @students[id] == Student { ..student, place: place_after(repair, id, student.place) }
    }
  }

  claim if result { @has_paid_for(repair, old self) }
  claim every room: RoomId {
    @headcount(room)
      <= (old self).headcount(room) + match repair {
        :move(_, :room(to)) if room == to => 1
        :merge(from, into) if room == into => (old self).headcount(from)
        else => 0
      }
  }

  claim @keeps_parts(old self)

  // Nobody is thrown out of the lecture, and a room that has finished stays finished.
  claim every id, student in old @students {
    @students[id].is_connected() == student.is_connected()
  }

  claim every room: RoomId {
    if (old self).is_finished(room) { @is_finished(room) }
  }

  if not repairs.is_allowed(self, repair) { return false }
  match repair {
    :move(id, to) => {
      lost = repairs.work_lost(self, repair)
      if @students[id].place is :room(from) { @rooms[from].progress -= lost }
      @students[id].place = to
    }
    :merge(from, into) => {
      @students = relocated(@students, from, into)
      @rooms[into].progress = min(@rooms[into].progress, @rooms[from].progress)
      @rooms[from].closed_by = :merger
    }
  }

  true
}

// A move costs an unfinished room that's left a tenth of its progress. A merger closes one room,
// and the other goes on from where the slower had got.
pub spec fn Roster.has_paid_for(self, repair: Repair, before: Roster) -> Bool {
  every room, was in before.rooms {
    @rooms[room] == match repair {
      :move(id, _)
        if before.students[id].place == :room(room)
          and was.progress < @terms.whole_exercise() => Room {
            progress: was.progress - was.progress / 10,
          }
      :merge(from, _) if room == from => Room { ..was, closed_by: :merger }
      :merge(from, into) if room == into => Room {
        progress: min(was.progress, before.rooms[from].progress),
      }
      else => was
    }
  }
}

// No room that's still open has lost a part that it needed.
pub spec fn Roster.keeps_parts(self, before: Roster) -> Bool {
  every room: RoomId {
    every part: Part {
      if before.has_work_left(room) and before.has_holder(room, part) and @exists(room) {
        @has_holder(room, part)
      }
    }
  }
}

pub spec fn place_after(repair: Repair, id: StudentId, place: Place) -> Place {
  match repair {
    :move(mover, to) if id == mover => to
    :merge(from, into) if place == :room(from) => :room(into)
    :merge(from, into) if place == :offline(from) => :offline(into)
    else => place
  }
}

fn relocated(students: [Student], from: RoomId, into: RoomId) -> List<Student> {
  require from != into
  claim result.size == students.size
  claim every id, student in students {
    result[id] == Student { ..student, place: place_after(:merge(from, into), id, student.place) }
  }

  claim count_in(result, into) == count_in(students, into) + count_in(students, from)
  claim every room: RoomId {
    room == into or count_in(result, room) <= count_in(students, room)
  }

  var moved = List<Student>()
  for student in students {
    place: Place = match student.place {
      :room(room) if room == from => :room(into)
      :offline(some(room)) if room == from => :offline(into)
      else => student.place
    }

    moved.push(Student { ..student, place })
  }

  moved
}

// How things would stand if this room were broken up. The panel shows this beforehand, and the
// break-up adopts it.
pub fn Roster.after_break_up(self, room: RoomId) -> Roster {
  require breakups.is_allowed(self, room)
  claim result.terms == @terms and result.students.size == @students.size
  claim result.rooms[room].closed_by == :break_up
  claim breakups.spares_other_rooms(self, result, room)
  claim every id, student in @students {
    breakups.is_shared_out(self, room, student, result.students[id])
  }

  // No gap is filled twice.
  claim every id, student in @students {
    if student.place == :room(room) and result.students[id].place != :lobby {
      every other in 0..@students.size {
        other == id or result.students[other] != result.students[id]
      }
    }
  }

  // Nobody is left in the lobby whom a red room could still use.
  claim every id, student in @students {
    if student.place == :room(room) and result.students[id].place == :lobby {
      every other: RoomId { not breakups.is_needed(result, other, student.part) }
    }
  }

  var after = copy self
  for id, student in @students {
    if student.place == :room(room) {
      after.students[id].place = breakups.place_for(after, student.part)
    } else if student.place == :offline(room) {
      after.students[id].place = :offline(none)
    }
  }

  after.rooms[room].closed_by = :break_up
  after
}
