import ./drawn { situations }
import ./helpers { dealt_script, dropping_at, figures, lecture_of, run_until, timeline }
import ./planner { plan_of }
import ./rehearsal { Rehearsal }
import ./repairs { Repair }
import ./review
import ./setup { Settings, standard }
import ../words

// Room 1 takes in Elif R., who is student 4, as a second Map. Its Lab, 2, returns to find it full.
fn with_the_lab_locked_out() -> Rehearsal {
  setup = Settings { ..standard, students: 8, group_size: 4, seats: 4 }
  var rehearsal =
    Rehearsal(dealt_script(setup, dropping_at(60, [2, 5, 6, 7]) + [(90, 2, :returns)]))
  run_until(edit rehearsal, 60)
  expect rehearsal.repair(:merge(1, 0))
  run_until(edit rehearsal, 90)
  rehearsal
}

test "a spare can go to the lobby when no other room is open, which lets the missing part in" {
  var rehearsal = with_the_lab_locked_out()
  expect figures(rehearsal.lecture) == [5, 0, 0, 0, 3] and rehearsal.proposals.is_empty()
  expect rehearsal.unmendable_rooms() == [0] and is_too_full_to_mend(rehearsal.lecture, 0)
  expect destinations(rehearsal.lecture, 1).is_empty()
  expect repairs.refusal(rehearsal.lecture.roster, :move(1, :lobby)) == :only_holder(timeline)
  expect destinations(rehearsal.lecture, 4) == [:lobby]
  expect words.cost(rehearsal.lecture.roster, :move(4, :lobby)) == "Room 1 loses 1.2%"
  expect not rehearsal.repair(:move(1, :lobby)) and rehearsal.repair(:move(4, :lobby))

  // That's 10.8%.
  expect rehearsal.scene().rooms[0].progress == 1080
  expect plan_of(rehearsal.proposals) == [:move(2, :room(0))]
  rehearsal.approve_all()
  expect figures(rehearsal.lecture) == [1, 4, 0, 0, 3]
  effort = review.effort(rehearsal.lecture, rehearsal.staff)
  expect (effort.moves, effort.mergers) == (2, 1)
}

test "the first hosts offered for a merger are those that it would leave lacking least" {
  expect merger_hosts(lecture_of("MT M MTLW LW", []), 0) == [3, 2, 1]
}

test "a room is too full to mend just if it lacks seats, and the lobby holds all that it lacks" {
  // A room has seven seats, and the rest of its letters are in the lobby.
  rooms = ["MMMMMTLW", "MMMMMTLL", "MMMMMTTLW", "MMMMMTTL", "MMMMMT MTLWMMMLW", "MMMMT MTLWMMMLW"]
  expect rooms.map(it => is_too_full_to_mend(lecture_of(it, []), 0))
    == [true, false, true, false, true, false]
}

// Uses only the moves that the panels offer. Does nothing if the lobby lacks one of the parts.
fn expect_mendable_by_hand(take lecture: Lecture, room: RoomId) {
  (missing, lobby) = (lecture.roster.missing_parts(room), lecture.roster.students_at(:lobby))
  holders = missing.filter_map(part => {
    lobby.first_where(id => lecture.roster.students[id].part == part)
  })

  if holders.size < missing.size { return }
  for holder in holders {
    if not lecture.roster.has_space(room) {
      ways_out = lecture.members(room)
        .flat_map(id => { destinations(lecture, id).map(to => Repair.move(id, to)) })

      expect ways_out.first() is some(move) and lecture.repair(move)
    }

    expect destinations(lecture, holder).has(:room(room))
      and lecture.repair(:move(holder, :room(room)))
  }

  expect lecture.status(room) != :broken
}

test "a red room can always be mended by hand, if the lobby holds all that it lacks" (seed: Int) {
  for it in situations(seed) {
    for room in it.lecture.broken_rooms() { expect_mendable_by_hand(it.lecture, room) }
  }
}
