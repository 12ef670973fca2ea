// Whole rehearsals with a break-up, worked out by hand. Every room has the typical pace.
import ./helpers { dealt_script, dropping_at, figures, run_until, script_of, walk_through_at }
import ./planner { plan_of }
import ./rehearsal { Rehearsal }
import ./review { Effort }
import ./roster { Place }
import ./setup { Settings, standard }
import ../words

// Room 1 has students 0 to 3, who hold Map, Timeline, Lab and Witness. Room 2 has 4 to 7, and so
// on.
const sixteen = Settings { ..standard, students: 16, group_size: 4, seats: 5 }
const eight = Settings { ..standard, students: 8, group_size: 4 }

fn sixteen_after_losing(students: [Size]) -> Rehearsal {
  var rehearsal = Rehearsal(dealt_script(sixteen, dropping_at(60, students)))
  run_until(edit rehearsal, 60)
  rehearsal
}

fn Rehearsal.places(self, students: [Size]) -> List<Place> {
  students.map(id => @lecture.roster.students[id].place)
}

test "breaking up the walk-through's Room 21 mends Room 22, and its absent student has no group" {
  var rehearsal = walk_through_at(100)
  expect figures(rehearsal.lecture) == [9, 184, 0, 0, 7]
  expect rehearsal.break_up(20)
  expect rehearsal.places([100, 101, 104]) == [:room(21), :room(21), :lobby]
  expect figures(rehearsal.lecture) == [5, 188, 0, 0, 7]
  run_until(edit rehearsal, 170)
  expect rehearsal.lecture.news.last()?.event == :back_in_lobby(102)
  run_until(edit rehearsal, 190)
  expect rehearsal.lecture.news.last()?.event == :rejoined(105, 21)
}

test "one break-up mends three rooms for which there was nothing to propose" {
  var rehearsal = sixteen_after_losing([0, 5, 10, 15])
  expect figures(rehearsal.lecture) == [12, 0, 0, 0, 4] and rehearsal.proposals.is_empty()
  expect rehearsal.break_up(3)
  expect rehearsal.places([12, 13, 14]) == [:room(0), :room(1), :room(2)]
  while rehearsal.lecture.now < 500 {
    expect figures(rehearsal.lecture) == [0, 12, 0, 0, 4]
    rehearsal.tick()
  }

  expect figures(rehearsal.lecture) == [0, 0, 0, 12, 4]

  // The debrief counts it by itself, and neither comparison makes one.
  rehearsal.call_back()
  expect review.effort(rehearsal.lecture, rehearsal.staff)
    == Effort { moves: 0, mergers: 0, break_ups: 1, visits: 0, seconds_stranded: 0 }
  expect review.left_alone(rehearsal.lecture.script, 500).of(:stranded) == 12
  expect review.on_autopilot(rehearsal.lecture.script, 500).of(:stranded) == 12
}

test "a lone Map passes over a room that lacks two parts, for the first that lacks one" {
  var rehearsal = sixteen_after_losing([0, 1, 4, 8, 13, 14, 15])
  expect figures(rehearsal.lecture) == [9, 0, 0, 0, 7]
  expect rehearsal.break_up(3)
  expect rehearsal.places([12]) == [:room(1)] and figures(rehearsal.lecture) == [5, 4, 0, 0, 7]
}

test "a raised hand goes into a room, a silence ends in the lobby, and the assistant is freed" {
  var rehearsal = Rehearsal(dealt_script(eight, [
    (30, 0, :raises_hand), (30, 2, :falls_silent), (60, 3, :drops), (60, 4, :drops),
    (90, 7, :drops),
  ]))
  run_until(edit rehearsal, 50)
  expect rehearsal.send_assistant(0)
  run_until(edit rehearsal, 60)
  expect rehearsal.staff.free_count() == 2 and rehearsal.lecture.people[2].is_silent
  expect rehearsal.break_up(0)
  expect rehearsal.places([0, 1, 2]) == [:room(1), :lobby, :lobby]
  expect rehearsal.lecture.status(1) == :stuck
    and words.hold_up(rehearsal.lecture, 1) == "1 hand up"
  expect not rehearsal.lecture.people.any(person => person.is_silent)
  expect rehearsal.staff.free_count() == 3
  expect plan_of(rehearsal.proposals) == [:move(1, :room(1)), :move(2, :room(1))]

  // Room 2 turns red, and is the last that's open.
  run_until(edit rehearsal, 90)
  expect rehearsal.lecture.status(1) == :broken
  expect not rehearsal.can_break_up(1) and not rehearsal.break_up(1)
}

test "a silence goes into a room, and a raised hand ends in the lobby" {
  var rehearsal = Rehearsal(dealt_script(eight, [
    (30, 0, :falls_silent), (30, 2, :raises_hand), (60, 3, :drops), (60, 4, :drops),
  ]))
  run_until(edit rehearsal, 60)
  expect rehearsal.break_up(0) and rehearsal.repair(:move(2, :room(1)))
  expect words.hold_up(rehearsal.lecture, 1) == "Map silent"
}

test "someone who had finished is shared out like the rest, and keeps the credit" {
  var rehearsal = Rehearsal(script_of("MTLW M ML", []))
  run_until(edit rehearsal, 500)
  expect rehearsal.repair(:move(1, :room(1))) and rehearsal.break_up(1)
  expect rehearsal.places([1, 4]) == [:room(2), :lobby]
  expect figures(rehearsal.lecture) == [3, 0, 0, 4, 0]
}

test "no room can be broken up after the call-back, or once the lecture has ended" {
  var rehearsal = sixteen_after_losing([0, 5, 10, 15])
  expect rehearsal.can_break_up(3)
  if each(true, false) { rehearsal.call_back() } else { run_until(edit rehearsal, 900) }
  before = rehearsal.scene()
  expect not rehearsal.can_break_up(3) and not rehearsal.break_up(3)
  expect rehearsal.scene() == before
}
