import ../helpers { class_of, dealt_script, dropping_at, figures, lecture_of, run_until }
import ../rehearsal { Rehearsal }
import ../setup { Settings, standard }
import ../../words

// Room 1 loses its Map as Room 2 empties, and is broken up. The Map returns to the lobby at 1:30.
fn after_break_up(students: Int, seats: Int) -> Rehearsal {
  setup = Settings { ..standard, students, group_size: 4, seats }
  var rehearsal =
    Rehearsal(dealt_script(setup, dropping_at(60, [0, 4, 5, 6, 7]) + [(90, 0, :returns)]))
  run_until(edit rehearsal, 60)
  expect rehearsal.break_up(0)
  rehearsal
}

fn moves_to(room: Size, students: [Size]) -> List<Repair> {
  students.map(id => :move(id, :room(room)))
}

test "once the lobby holds every part it's offered an empty room, which keeps its progress" {
  var rehearsal = after_break_up(8, 5)
  expect rehearsal.lecture.roster.students_at(:lobby) == [1, 2, 3]
    and rehearsal.proposals.is_empty()
  run_until(edit rehearsal, 90)
  expect figures(rehearsal.lecture) == [4, 0, 0, 0, 4]
  expect plan_of(rehearsal.proposals) == moves_to(1, [0, 1, 2, 3])
  for proposal in rehearsal.proposals {
    expect words.cost(rehearsal.lecture.roster, proposal.repair) == "No progress lost"
  }

  rehearsal.approve_all()
  expect rehearsal.lecture.status(1) == :working and figures(rehearsal.lecture) == [0, 4, 0, 0, 4]
  expect words.percent(rehearsal.scene().terms, rehearsal.scene().rooms[1].progress) == "12%"
  run_until(edit rehearsal, 525)
  expect rehearsal.lecture.status(1) == :working
  rehearsal.tick()
  expect rehearsal.lecture.status(1) == :finished
}

test "an empty room comes before a working room that has seats for only some of the lobby" {
  var rehearsal = after_break_up(12, 5)
  run_until(edit rehearsal, 90)
  expect plan_of(rehearsal.proposals) == moves_to(1, [0, 1, 2, 3])
  rehearsal.approve_all()
  expect figures(rehearsal.lecture) == [0, 8, 0, 0, 4]
}

test "an empty room isn't offered while a working room has seats for the whole lobby" {
  var rehearsal = after_break_up(12, 8)
  run_until(edit rehearsal, 90)
  expect plan_of(rehearsal.proposals) == moves_to(2, [0, 1, 2, 3])
}

test "whichever of the four moves is approved first, the other three are still proposed" {
  var rehearsal = after_break_up(8, 5)
  run_until(edit rehearsal, 90)
  first = each(0..4)
  expect rehearsal.repair(:move(first, :room(1)))
  expect plan_of(rehearsal.proposals) == moves_to(1, [0, 1, 2, 3]).filter(it => not it.moves(first))
}

// Room 1 is full, and these students, who are numbered from 7, wait in the lobby. Rooms 2, 3 and 4
// empty at 2%, 4% and 4%.
fn beside_three_empty_rooms(lobby: Str) -> Lecture {
  rooms = "MTLWMMM{lobby} MTLW MTLW MTLW"
  first = class_of(rooms).students.size - 12
  leavers = List.filled_by(12, at => Size(first + at))
  var lecture = lecture_of(rooms, dropping_at(10, leavers[..4]) + dropping_at(20, leavers[4..]))
  run_until(edit lecture, 20)
  lecture
}

test "empty rooms are refilled while the lobby has every part, furthest along and then lowest first" {
  expect plan_of(propose(beside_three_empty_rooms("MTLWMTLWMTL")))
    == moves_to(2, [7, 8, 9, 10]) + moves_to(3, [11, 12, 13, 14])
}

test "a declined move gives way to another holder of the part, or else to the next empty room" {
  lecture = beside_three_empty_rooms("MTLWM")
  expect plan_of(propose(lecture, declined: [:move(7, :room(2))])) == moves_to(2, [11, 8, 9, 10])
  expect plan_of(propose(lecture, declined: [:move(8, :room(2))])) == moves_to(3, [7, 8, 9, 10])
  expect propose(lecture, declined: [:move(8, :room(1)), :move(8, :room(2)), :move(8, :room(3))])
    .is_empty()
}

test "a red room's repair comes first, and the empty room needs every part from those who are left" {
  var lecture = lecture_of("MTLWMMMMTLW TLWWWW M", [(5, 17, :drops)])
  lecture.tick()
  expect plan_of(propose(lecture)) == [:move(7, :room(1))]

  lecture = lecture_of("MTLWMMMMTLWM TLWWWW M", [(5, 18, :drops)])
  lecture.tick()
  expect plan_of(propose(lecture)) == [:move(7, :room(1))] + moves_to(2, [11, 8, 9, 10])
}

test "someone who has finished is taken only for a part that no unfinished student holds" {
  // Students 0 and 1 finish, drop out, and return to find that 7 and 8 have their seats.
  var lecture = lecture_of("MTLWMMMMMMLW M", [
    (5, 12, :drops), (505, 0, :drops), (505, 1, :drops), (510, 0, :returns), (510, 1, :returns),
  ])
  run_until(edit lecture, 505)
  expect lecture.repair(:move(7, :room(0))) and lecture.repair(:move(8, :room(0)))
  lecture.tick()
  expect plan_of(propose(lecture)) == moves_to(1, [9, 1, 10, 11])
}
