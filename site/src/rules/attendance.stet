// What a script's cues should do to the class, written apart from the code that plays them. This is
// only used in claims.
import ./roster { Place, Roster, Student, StudentId }
import ./script { Cue }

// A student is online unless these cues drop them, and don't then bring them back.
pub spec fn is_online(cues: [Cue], id: StudentId) -> Bool {
  cue = cues.last() else return true
  if cue.student == id and cue.happening is :drops | :returns { return cue.happening == :returns }
  is_online(cues[..cues.size - 1], id)
}

// Where everyone is once these cues have been played, one after another.
pub spec fn after_cues(roster: Roster, cues: [Cue]) -> [Student] {
  cue = cues.last() else return roster.students
  after_cue(after_cues(roster, cues[..cues.size - 1]), roster.terms.seats, cue)
}

// Where a returning student goes depends on nothing but whether their group has a free seat.
pub spec fn after_cue(students: [Student], seats: Size, cue: Cue) -> [Student] {
  student = students.get(cue.student) else return students
  place: Place = match (cue.happening, student.place) {
    (:drops, :room(room)) => :offline(room)
    (:drops, :lobby) => :offline(none)
    (:returns, :offline(some(room)))
      if students.count(other => other.place == :room(room)) < seats => :room(room)
    (:returns, :offline(_)) => :lobby
    else => student.place
  }

  students.with_item_at(cue.student, Student { ..student, place })
}
