import ./helpers { figures, market, run_until }
import ./lecture { Lecture }
import ./setup { Settings }

test "every standard class has 200 students in 40 complete rooms, and its cues are in order" (
  scenario: Scenario,
  seed: Int,
) {
  script = write(scenario, seed)
  expect script.groups.size == 40 and script.paces.size == 40
  expect script.groups.sum(group => group.size) == 200
  expect script.groups.all(group => [0, 1, 2, 3].all(part => group.has(part)))
  expect script.cues.all(cue => cue.student < 200 and cue.at > 0)
  expect script.cues == script.cues.sorted_by(cue => cue.at)
}

test "a seed always gives the same class, and another seed gives another" {
  expect write(:flaky, 7) == write(:flaky, 7)
  expect write(:flaky, 7) != write(:flaky, 8)
}

test "the blackout takes a third of the class at three minutes" (seed: Int) {
  drops = write(:blackout, seed).cues.filter(cue => cue.happening == :drops)
  expect Set.of(drops.map(cue => cue.student)).size == 66
  expect drops.all(cue => 180 <= cue.at <= 190)
}

test "every drawn day has each kind of mishap, and each ends only after it has begun" (seed: Int) {
  cues = write(each(Scenario.ordinary, Scenario.flaky, Scenario.blackout), seed).cues
  expect Happening.all.all(happening => cues.any(cue => cue.happening == happening))
  for student in 0..200 {
    own = cues.filter(cue => cue.student == student).map(cue => cue.happening)
    expect own.filter(it => it is :drops | :returns) is [] | [:drops] | [:drops, :returns]
    expect own.filter(it => it is :falls_silent | :speaks_up) is [] | [:falls_silent, :speaks_up]
    expect own.filter(it => it is :raises_hand | :lowers_hand) is [] | [:raises_hand, :lowers_hand]
  }
}

test "in a lecture of twenty minutes, the blackout takes 45 of 137 students at 4:00" (seed: Int) {
  setup = Settings { ..market, lecture_minutes: 20, exercise_seconds: 720 }
  var lecture = Lecture(write(:blackout, seed, own: setup))
  run_until(edit lecture, 235)
  expect blackout_time(20) == 240 and figures(lecture)[4] == 0
  run_until(edit lecture, 255)
  expect figures(lecture)[4] == 45
}

test "a day's times stretch with the lecture, and each mishap still ends after it begins" (
  seed: Int,
) {
  scenario = each(Scenario.ordinary, Scenario.flaky, Scenario.blackout)
  [short, usual, long] = [5, 15, 30].map(minutes => {
    setup = Settings { ..standard, lecture_minutes: minutes, exercise_seconds: 120 }
    write(scenario, seed, own: setup).cues.sorted_by(cue => (cue.student, Int(cue.happening) / 2))
  }) else panic("there are three lectures")

  expect long == usual.map(cue => Cue { ..cue, at: cue.at * 2 })
  expect short == usual.map(cue => Cue { ..cue, at: cue.at / 3 })
}

test "the mishaps and each room's pace depend on no setting but the students and the lecture" (
  scenario: Scenario,
  seed: Int,
) {
  other = Settings {
    ..market,
    students: 200,
    group_size: each(4, 9),
    seats: 10,
    assistants: 0,
    exercise_seconds: 120,
  }

  (first, second) = (write(scenario, seed), write(scenario, seed, own: other))
  rooms = min(first.paces.size, second.paces.size)
  expect first.cues == second.cues and first.paces[..rooms] == second.paces[..rooms]
}

test "the walk-through ignores the instructor's set-up" {
  expect write(:walk_through, 1, own: market) == write(:walk_through, 2)
}
