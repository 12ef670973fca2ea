// Rehearsals in which a room has emptied, worked out by hand. Every room has the typical pace.
import ./helpers { figures, play_until, rehearsal_of }
import ./planner { plan_of }
import ./rehearsal { Rehearsal }
import ./repairs { Repair }
import ./script { Happening }
import ./setup { Settings, standard }
import ../words

// Room 1 loses its Map as Room 2 empties, and is broken up. The Map returns to the lobby at 1:30.
fn after_break_up(students: Int, seats: Int) -> Rehearsal {
  var rehearsal = rehearsal_of(
    Settings { ..standard, students, group_size: 4, seats },
    [0, 4, 5, 6, 7].map(id => (60, Size(id), Happening.drops)) + [(90, 0, :returns)],
  )
  play_until(edit rehearsal, 60)
  expect rehearsal.break_up(0)
  rehearsal
}

fn moves_to(room: Size, students: [Size]) -> List<Repair> { students.map(id => :move(id, room)) }

test "once the lobby holds every part it's offered an empty room, which keeps its progress" {
  var rehearsal = after_break_up(8, 5)
  expect rehearsal.lecture.roster.students_at(:lobby) == [1, 2, 3]
    and rehearsal.proposals.is_empty()
  play_until(edit rehearsal, 90)
  expect figures(rehearsal.lecture) == [4, 0, 0, 0, 4]
  expect plan_of(rehearsal.proposals) == moves_to(1, [0, 1, 2, 3])
  for proposal in rehearsal.proposals {
    expect words.cost(rehearsal.lecture.roster, proposal.repair) == "No progress lost"
  }

  rehearsal.approve_all()
  expect rehearsal.lecture.status(1) == :working and figures(rehearsal.lecture) == [0, 4, 0, 0, 4]
  expect words.percent(rehearsal.scene().terms, rehearsal.scene().rooms[1].progress) == "12%"
  play_until(edit rehearsal, 525)
  expect rehearsal.lecture.status(1) == :working
  rehearsal.tick()
  expect rehearsal.lecture.status(1) == :finished
}

test "an empty room comes before a working room that has seats for only some of the lobby" {
  var rehearsal = after_break_up(12, 5)
  play_until(edit rehearsal, 90)
  expect plan_of(rehearsal.proposals) == moves_to(1, [0, 1, 2, 3])
  rehearsal.approve_all()
  expect figures(rehearsal.lecture) == [0, 8, 0, 0, 4]
}

test "an empty room isn't offered while a working room has seats for the whole lobby" {
  var rehearsal = after_break_up(12, 8)
  play_until(edit rehearsal, 90)
  expect plan_of(rehearsal.proposals) == moves_to(2, [0, 1, 2, 3])
}
