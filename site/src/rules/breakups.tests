// The rules of a break-up. What the page shows of one is in journeys/breakups.tests.
import ./helpers {
  class_of, dealt_script, dropping_at, figures, run_until, script_of, walk_through_at,
}
import ./planner { plan_of }
import ./rehearsal { Rehearsal }
import ./review { Effort }
import ./setup { Settings, standard }
import ../words

// Where each of this room's students would go, in the order that its panel lists them.
fn places(roster: Roster, room: RoomId) -> List<Place> {
  after = roster.after_break_up(room)
  roster.students_at(:room(room)).map(id => after.students[id].place)
}

test "a student goes to the room that lacks the fewest parts, and then the lowest in number" {
  expect places(class_of("M LW TLW TLW"), 0) == [:room(2)]
}

test "being further along counts for more than a room's number, and less than what it lacks" {
  var roster = class_of("M MTLW MTLW MTLW")
  roster.work(2, 1)
  roster.work(3, 5000)
  for id in [1, 5, 9, 10] { roster.disconnect(id) }
  expect places(roster, 0) == [:room(2)]
}

test "those already placed count, so a gap is filled once and its room moves up the line" {
  expect places(class_of("MMM TLW TLW"), 0) == [:room(1), :room(2), :lobby]
  expect places(class_of("MT MW LW"), 0) == [:room(2), :room(2)]
  expect places(class_of("TM MW LW"), 0) == [:room(1), :room(2)]
}

test "a full room is passed over, even if the break-up itself filled it" {
  expect places(class_of("M TLWTLWT LW"), 0) == [:room(2)]
  expect places(class_of("MT LWLWLW"), 0) == [:room(1), :lobby]
}

test "nobody goes to a room that's complete, finished, empty or closed" {
  var roster = class_of("M MTLW MTLW T L W")
  roster.work(2, 10_000)
  for id in [5, 9, 11] { roster.disconnect(id) }
  expect roster.repair(:merge(4, 1))
  expect places(roster, 0) == [:lobby]
}

test "the room closes, and its absent students return to the lobby, even those from a merger" {
  var roster = class_of("MT LL MTLW")
  for id in [1, 3, 4] { roster.disconnect(id) }
  expect roster.repair(:merge(1, 0))
  roster = roster.after_break_up(0)
  expect roster.rooms.map(room => room.closed_by) == [:break_up, :merger, none]
  for id in [1, 3, 4] { roster.reconnect(id) }
  expect roster.students_at(:lobby) == [1, 2, 3]
  expect roster.students_at(:room(2)) == [0, 4, 5, 6, 7]
}

test "only a red room can be broken up" {
  var roster = class_of("MTL MTLW MTLW M T")
  roster.work(2, 10_000)
  for id in [7, 11] { roster.disconnect(id) }
  expect roster.repair(:merge(4, 1))
  expect [0, 1, 2, 3, 4, 5].filter(room => is_allowed(roster, room)) == [0]
}

test "the last open room can't be broken up, and a finished or empty room counts as open" {
  expect not is_allowed(class_of("MTL"), 0)
  expect not is_allowed(class_of("MT TL").after_break_up(0), 1)

  var roster = class_of("MTL MTLW")
  if each(true, false) { roster.work(1, 10_000) }
  for id in 3..7 { roster.disconnect(id) }
  expect is_allowed(roster, 0)
}

// The rest are whole rehearsals. In these set-ups Room 1 has students 0 to 3, who hold Map,
// Timeline, Lab and Witness. Room 2 has 4 to 7, and so on.
const sixteen = Settings { ..standard, students: 16, group_size: 4, seats: 5 }
const eight = Settings { ..standard, students: 8, group_size: 4 }

fn sixteen_after_losing(students: [Size]) -> Rehearsal {
  var rehearsal = Rehearsal(dealt_script(sixteen, dropping_at(60, students)))
  run_until(edit rehearsal, 60)
  rehearsal
}

fn Rehearsal.whereabouts(self, students: [Size]) -> List<Place> {
  students.map(id => @lecture.roster.students[id].place)
}

test "breaking up the walk-through's Room 21 mends Room 22, and its absent student has no group" {
  var rehearsal = walk_through_at(100)
  expect figures(rehearsal.lecture) == [9, 184, 0, 0, 7]
  expect rehearsal.break_up(20)
  expect rehearsal.whereabouts([100, 101, 104]) == [:room(21), :room(21), :lobby]
  expect figures(rehearsal.lecture) == [5, 188, 0, 0, 7]
  run_until(edit rehearsal, 170)
  expect rehearsal.lecture.news.last()?.event == :back_in_lobby(102)
  run_until(edit rehearsal, 190)
  expect rehearsal.lecture.news.last()?.event == :rejoined(105, 21)
}

test "one break-up mends three rooms for which there was nothing to propose" {
  var rehearsal = sixteen_after_losing([0, 5, 10, 15])
  expect figures(rehearsal.lecture) == [12, 0, 0, 0, 4] and rehearsal.proposals.is_empty()
  expect rehearsal.break_up(3)
  expect rehearsal.whereabouts([12, 13, 14]) == [:room(0), :room(1), :room(2)]
  while rehearsal.lecture.now < 500 {
    expect figures(rehearsal.lecture) == [0, 12, 0, 0, 4]
    rehearsal.tick()
  }

  expect figures(rehearsal.lecture) == [0, 0, 0, 12, 4]

  // The debrief counts it by itself, and neither comparison makes one.
  rehearsal.call_back()
  expect review.effort(rehearsal.lecture, rehearsal.staff)
    == Effort { moves: 0, mergers: 0, break_ups: 1, visits: 0, seconds_stranded: 0 }
  expect review.left_alone(rehearsal.lecture.script, 500).of(:stranded) == 12
  expect review.on_autopilot(rehearsal.lecture.script, 500).of(:stranded) == 12
}

test "a lone Map passes over a room that lacks two parts, for the first that lacks one" {
  var rehearsal = sixteen_after_losing([0, 1, 4, 8, 13, 14, 15])
  expect figures(rehearsal.lecture) == [9, 0, 0, 0, 7]
  expect rehearsal.break_up(3)
  expect rehearsal.whereabouts([12]) == [:room(1)] and figures(rehearsal.lecture) == [5, 4, 0, 0, 7]
}

test "a raised hand goes into a room, a silence ends in the lobby, and the assistant is freed" {
  var rehearsal = Rehearsal(dealt_script(eight, [
    (30, 0, :raises_hand), (30, 2, :falls_silent), (60, 3, :drops), (60, 4, :drops),
    (90, 7, :drops),
  ]))
  run_until(edit rehearsal, 50)
  expect rehearsal.send_assistant(0)
  run_until(edit rehearsal, 60)
  expect rehearsal.staff.free_count() == 2 and rehearsal.lecture.people[2].is_silent
  expect rehearsal.break_up(0)
  expect rehearsal.whereabouts([0, 1, 2]) == [:room(1), :lobby, :lobby]
  expect rehearsal.lecture.status(1) == :stuck
    and words.hold_up(rehearsal.lecture, 1) == "1 hand up"
  expect not rehearsal.lecture.people.any(person => person.is_silent)
  expect rehearsal.staff.free_count() == 3
  expect plan_of(rehearsal.proposals) == [:move(1, :room(1)), :move(2, :room(1))]

  // Room 2 turns red, and is the last that's open.
  run_until(edit rehearsal, 90)
  expect rehearsal.lecture.status(1) == :broken
  expect not rehearsal.can_break_up(1) and not rehearsal.break_up(1)
}

test "a silence goes into a room, and a raised hand ends in the lobby" {
  var rehearsal = Rehearsal(dealt_script(eight, [
    (30, 0, :falls_silent), (30, 2, :raises_hand), (60, 3, :drops), (60, 4, :drops),
  ]))
  run_until(edit rehearsal, 60)
  expect rehearsal.break_up(0) and rehearsal.repair(:move(2, :room(1)))
  expect words.hold_up(rehearsal.lecture, 1) == "Map silent"
}

test "someone who had finished is shared out like the rest, and keeps the credit" {
  var rehearsal = Rehearsal(script_of("MTLW M ML", []))
  run_until(edit rehearsal, 500)
  expect rehearsal.repair(:move(1, :room(1))) and rehearsal.break_up(1)
  expect rehearsal.whereabouts([1, 4]) == [:room(2), :lobby]
  expect figures(rehearsal.lecture) == [3, 0, 0, 4, 0]
}

test "no room can be broken up after the call-back, or once the lecture has ended" {
  var rehearsal = sixteen_after_losing([0, 5, 10, 15])
  expect rehearsal.can_break_up(3)
  if each(true, false) { rehearsal.call_back() } else { run_until(edit rehearsal, 900) }
  before = rehearsal.scene()
  expect not rehearsal.can_break_up(3) and not rehearsal.break_up(3)
  expect rehearsal.scene() == before
}
