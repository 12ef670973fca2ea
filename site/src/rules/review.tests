import random
import ./drawn { draw_repair, draw_script }
import ./helpers { dealt_script, lecture_of, run_until, script_of, take_all_advice_until }
import ./lecture { Standing }
import ./script { Scenario }
import ./setup { Settings, standard }

test "someone who has already finished isn't stranded, even in a broken room" {
  var lecture = lecture_of("MTLW ML", [])
  run_until(edit lecture, 500)
  expect lecture.repair(:move(1, :room(1)))
  expect stranded_groups(lecture) == [StrandedGroup { place: :room(1), students: [4, 5] }]
}

test "the lobby's list leaves out someone who has finished" {
  var lecture = lecture_of("MTLW MLW MTTT MTLWMMMW", [(505, 1, :drops), (510, 1, :returns)])
  run_until(edit lecture, 500)
  expect lecture.repair(:move(1, :room(1)))
  lecture.tick()
  expect lecture.repair(:merge(1, 2))
  lecture.tick()
  expect lecture.roster.students_at(:lobby) == [1, 18]
  expect stranded_groups(lecture) == [StrandedGroup { place: :lobby, students: [18] }]
}

test "the list starts with the room that has waited longest, and ends with the lobby" {
  var lecture = lecture_of("MTLWMMMT MTLW MTLW", [(5, 12, :drops), (10, 8, :drops)])
  run_until(edit lecture, 10)
  expect stranded_groups(lecture).map(group => group.place) == [:room(2), :room(1), :lobby]
}

test "following the console beats leaving the class alone" {
  class = script.write(each(Scenario.ordinary, Scenario.flaky, Scenario.blackout), each(1, 2, 3))
  (alone, guided) = (left_alone(class, 900), on_autopilot(class, 900))
  expect guided.of(:finished) > alone.of(:finished) and guided.of(:stranded) < alone.of(:stranded)
}

test "taking all the advice strands nobody in these blackouts, though some students return late" {
  expect on_autopilot(script.write(:blackout, each(2, 5, 34)), 900).of(:stranded) == 0
}

test "a blackout can still strand someone, if mergers leave fewer seats than there are students" {
  var rehearsal = Rehearsal(script.write(:blackout, 28))
  take_all_advice_until(edit rehearsal, 900)
  expect rehearsal.scene().rooms.all(room => room.status == :closed or room.members.size == 7)
  expect rehearsal.unseated_students() == [168]
}

test "the comparisons stop at the moment of the call-back" {
  class = script_of("MTLW MTLWM", [(10, 0, :drops), (15, 5, :drops)])
  (alone, guided) = (left_alone(class, 10), on_autopilot(class, 10))
  expect Standing.all.map(standing => alone.of(standing)) == [3, 5, 0, 0, 1]
  expect Standing.all.map(standing => guided.of(standing)) == [0, 8, 0, 0, 1]
}

test "moves, mergers and visits are counted apart, and not if they were refused" {
  var lecture = lecture_of("MTLWMM TL MW", [(5, 1, :raises_hand), (5, 6, :raises_hand)])
  var staff = Staff(3)
  lecture.tick()
  expect lecture.repair(:move(0, :room(1))) and lecture.repair(:move(4, :room(1)))
  expect not lecture.repair(:move(5, :room(1))) and lecture.repair(:merge(2, 1))
  for room in [0, 1, 1, 2] { _ = staff.send(lecture, room) }
  expect effort(lecture, staff)
    == Effort { moves: 2, mergers: 1, break_ups: 0, visits: 2, seconds_stranded: 20 }
}

test "a visit counts even if the room recovers by itself, or everyone is called back first" {
  var rehearsal = Rehearsal(dealt_script(Settings { ..standard, students: 8, group_size: 4 }, [
    (30, 0, :raises_hand), (60, 0, :lowers_hand), (70, 4, :raises_hand),
  ]))
  run_until(edit rehearsal, 40)
  expect rehearsal.send_assistant(0)
  run_until(edit rehearsal, 60)
  expect rehearsal.staff.free_count() == 3
  run_until(edit rehearsal, 70)
  expect rehearsal.send_assistant(1)
  run_until(edit rehearsal, 80)
  rehearsal.call_back()
  expect effort(rehearsal.lecture, rehearsal.staff).visits == 2
}

// Each count is taken from what the instructor saw happen as they acted.
test "the debrief counts all that the instructor did, whatever came of it" (seed: Int) {
  var rng = random.new(seed), done = (0, 0, 0, 0)
  var rehearsal = Rehearsal(draw_script(edit rng))
  while not rehearsal.is_over() {
    (free, room) = (rehearsal.staff.free_count(), rng.below(rehearsal.lecture.roster.rooms.size))
    match rng.below(20) {
      0 => {
        repair = draw_repair(edit rng, rehearsal.lecture)
        if rehearsal.repair(repair) {
          if repair is :move(_, _) { done.0 += 1 } else { done.1 += 1 }
        }
      }
      1 => done.2 += Int(rehearsal.break_up(room))
      2..=5 => done.3 += Int(rehearsal.send_assistant(room))
      6 => {
        rehearsal.send_assistants()
        done.3 += free - rehearsal.staff.free_count()
      }
      else => rehearsal.tick()
    }
  }

  counted = effort(rehearsal.lecture, rehearsal.staff)
  expect (counted.moves, counted.mergers, counted.break_ups, counted.visits) == done
}
