test "every class has 200 students in 40 complete rooms, and its cues are in order" (
  scenario: Scenario,
  seed: Int,
) {
  script = write(scenario, seed)
  expect script.groups.size == 40 and script.paces.size == 40
  expect script.groups.sum(group => group.size) == 200
  expect script.groups.all(group => [0, 1, 2, 3].all(part => group.has(part)))
  expect script.cues.all(cue => cue.student < 200 and cue.at > 0)
  expect script.cues == script.cues.sorted_by(cue => cue.at)
}

test "a seed always gives the same class, and another seed gives another" {
  expect write(:flaky, 7) == write(:flaky, 7)
  expect write(:flaky, 7) != write(:flaky, 8)
}

test "the blackout takes a third of the class at three minutes" (seed: Int) {
  drops = write(:blackout, seed).cues.filter(cue => cue.happening == :drops)
  expect Set.of(drops.map(cue => cue.student)).size == 66
  expect drops.all(cue => 180 <= cue.at <= 190)
}

test "every drawn day has each kind of mishap, and each ends only after it has begun" (seed: Int) {
  cues = write(each(Scenario.ordinary, Scenario.flaky, Scenario.blackout), seed).cues
  expect Happening.all.all(happening => cues.any(cue => cue.happening == happening))
  for student in 0..200 {
    own = cues.filter(cue => cue.student == student).map(cue => cue.happening)
    expect own.filter(it => it is :drops | :returns) is [] | [:drops] | [:drops, :returns]
    expect own.filter(it => it is :falls_silent | :speaks_up) is [] | [:falls_silent, :speaks_up]
    expect own.filter(it => it is :raises_hand | :lowers_hand) is [] | [:raises_hand, :lowers_hand]
  }
}
