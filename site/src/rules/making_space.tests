// Rehearsals in which the console makes space in a full red room.
import ./helpers { figures, play_until, rehearsal_of }
import ./planner { plan_of }
import ./rehearsal { Rehearsal }
import ./setup { Settings, standard }
import ../words
import ./script

test "the lobby's holder of the part that space is made for waits there, and then moves in for free" {
  var rehearsal = Rehearsal(script.write(:walk_through, 0))
  play_until(edit rehearsal, 10)

  // Elif R., Omar T. and Yusuf W. fill Room 4, and its Timeline, Quinn P., returns to the lobby.
  for id in [4, 14, 24] { expect rehearsal.repair(:move(id, 3)) }
  play_until(edit rehearsal, 150)
  expect plan_of(rehearsal.proposals) == [:move(4, 0), :merge(21, 20)]
  expect rehearsal.unseated_students().is_empty()

  rehearsal.approve_all()
  expect figures(rehearsal.lecture) == [7, 187, 0, 0, 6]
  expect plan_of(rehearsal.proposals) == [:move(16, 3)]
  expect words.cost(rehearsal.lecture.roster, :move(16, 3)) == "No progress lost"
  rehearsal.approve_all()
  expect figures(rehearsal.lecture) == [0, 194, 0, 0, 6]

  // That's 29.8%.
  expect rehearsal.scene().rooms[2].progress == 2980
}

// Room 1 loses its Lab and is filled by Jonas S., and then Room 4 loses its Lab. The only spare is
// one of Room 3's two, who are students 12 and 14. Every room has the typical pace.
fn with_one_lab_for_two_rooms() -> Rehearsal {
  var rehearsal = rehearsal_of(Settings { ..standard, students: 20, seats: 5 }, [
    (60, 2, :drops), (90, 17, :drops),
  ])
  play_until(edit rehearsal, 60)
  expect rehearsal.repair(:move(9, 0))
  play_until(edit rehearsal, 90)
  rehearsal
}

test "the spare that space is made for isn't given to a room that broke later" {
  var rehearsal = with_one_lab_for_two_rooms()
  expect plan_of(rehearsal.proposals) == [:move(0, 1)] and rehearsal.unmendable_rooms() == [3]
  rehearsal.approve_all()
  expect plan_of(rehearsal.proposals) == [:move(12, 0)]
  rehearsal.approve_all()
  expect [0, 3].map(room => rehearsal.lecture.status(room)) == [:working, :broken]
  expect figures(rehearsal.lecture) == [4, 14, 0, 0, 2]

  // That's 10.8%.
  expect rehearsal.scene().rooms[0].progress == 1080
}

test "the spare is offered to the later room once every way to make space has been declined" {
  var rehearsal = with_one_lab_for_two_rooms()
  for _ in 0..4 {
    expect rehearsal.proposals.map(it => (it.purpose, it.room)) == [(:makes_space, 0)]
    rehearsal.decline(copy rehearsal.proposals[0].repair)
  }

  expect plan_of(rehearsal.proposals) == [:move(12, 3)]
}
