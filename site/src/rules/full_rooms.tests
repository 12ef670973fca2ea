// Rehearsals in which a red room has too few seats. Those worked out by hand have the typical pace.
import ./helpers { figures, play_until, rehearsal_of }
import ./rehearsal { Rehearsal }
import ./script { Happening }
import ./setup { Settings, standard }

// Room 1 takes in Elif R., who is student 4, as a second Map. Its Lab, 2, returns to find it full.
fn with_the_lab_locked_out() -> Rehearsal {
  var rehearsal = rehearsal_of(
    Settings { ..standard, students: 8, group_size: 4, seats: 4 },
    [2, 5, 6, 7].map(id => (60, Size(id), Happening.drops)) + [(90, 2, :returns)],
  )
  play_until(edit rehearsal, 60)
  expect rehearsal.repair(:merge(1, 0))
  play_until(edit rehearsal, 90)
  rehearsal
}

test "a spare has somewhere to go, even if no other room is open" {
  rehearsal = with_the_lab_locked_out()
  expect figures(rehearsal.lecture) == [5, 0, 0, 0, 3] and rehearsal.proposals.is_empty()
  expect rehearsal.lecture.destinations(1).is_empty()
  expect rehearsal.lecture.destinations(4).size == 1
}
