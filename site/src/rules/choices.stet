// The repairs that the panels offer the instructor to make by hand. Neither the clock nor the
// planner uses these.
import ./lecture { Lecture }
import ./repairs { is_allowed }
import ./roster { OnlinePlace, RoomId, StudentId }

// Where a student may be moved to. The rooms that lack their part come first, and those that have
// finished last. After them comes the lobby.
pub fn destinations(lecture: Lecture, id: StudentId) -> List<OnlinePlace> {
  roster = lecture.roster
  part = roster.students[id].part
  rooms: List<OnlinePlace> = lecture.rooms()
    .filter(room => is_allowed(roster, :move(id, :room(room))))
    .sorted_by(room => (roster.is_finished(room), roster.has_holder(room, part)))
    .map(room => :room(room))
  if is_allowed(roster, :move(id, :lobby)) { rooms + [:lobby] } else { rooms }
}

// The rooms that this one may merge into, starting with those that would then lack the least.
pub fn merger_hosts(lecture: Lecture, room: RoomId) -> List<RoomId> {
  roster = lecture.roster
  lecture.rooms().filter(host => is_allowed(roster, :merge(room, host))).sorted_by(host => {
    gaps = roster.missing_parts(host)
    (gaps.count(part => not roster.has_holder(room, part)), -gaps.size)
  })
}

// Whether the lobby holds every part that this room lacks, and the room hasn't the seats for them.
pub fn is_too_full_to_mend(lecture: Lecture, room: RoomId) -> Bool {
  roster = lecture.roster
  (missing, lobby) = (roster.missing_parts(room), roster.students_at(:lobby))
  roster.headcount(room) + missing.size > roster.terms.seats
    and missing.all(part => lobby.any(id => roster.students[id].part == part))
}
