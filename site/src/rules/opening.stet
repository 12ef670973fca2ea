// What the instructor can rely on as the rooms open.
import ./rehearsal { Rehearsal }
import ./script { Scenario, write }
import ./setup { Setup, standard }

pub fn open_rooms(scenario: Scenario, seed: Int, own: Setup) -> Rehearsal {
  spec setup = if scenario == :walk_through { standard } else { own }
  spec roster = result.lecture.roster
  spec held = roster.students.map(student => student.part)

  // The rules go by the set-up's own figures.
  claim roster.terms.parts.size == setup.parts.size
    and roster.terms.seats == setup.seats
    and roster.terms.lecture_seconds == setup.lecture_minutes * 60
    and roster.terms.exercise_seconds == setup.exercise_seconds
    and result.staff.assignments.size == setup.assistants

  // Each student is in one room.
  claim roster.students.size == setup.students
  claim every student in roster.students { student.place is :room(room) and roster.exists(room) }

  // There's a room for each full group, which is within its seats and has every part.
  claim roster.rooms.size == setup.students / setup.group_size
  claim every room in 0..roster.rooms.size {
    setup.group_size <= roster.headcount(room) <= setup.seats
      and every part in 0..setup.parts.size { roster.has_holder(room, part) }
  }

  // No part has two more holders than another.
  claim every a in 0..setup.parts.size {
    every b in 0..setup.parts.size { held.count_of(a) <= held.count_of(b) + 1 }
  }

  Rehearsal(write(scenario, seed, own: own))
}
