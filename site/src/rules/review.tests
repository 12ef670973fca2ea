import ./helpers { lecture_of, run_until }
import ./script { Scenario }

test "someone who has already finished isn't stranded, even in a broken room" {
  var lecture = lecture_of("MTLW ML", [])
  run_until(edit lecture, 500)
  expect lecture.repair(:move(1, 1))
  expect stranded_groups(lecture) == [StrandedGroup { place: :room(1), students: [4, 5] }]
}

test "following the console beats leaving the class alone" {
  class = script.write(each(Scenario.ordinary, Scenario.flaky, Scenario.blackout), each(1, 2, 3))
  (alone, guided) = (left_alone(class, 900), on_autopilot(class, 900))
  expect guided.of(:finished) > alone.of(:finished) and guided.of(:stranded) < alone.of(:stranded)
}
