import random { Rng }
import ./review
import ./setup { Settings }

fn draw_setup(edit rng: Rng) -> Setup {
  loop {
    settings = Settings {
      students: rng.between(4, 40),
      parts: List.filled_by(rng.between(2, 6), part => "{part}"),
      group_size: rng.between(2, 10),
      seats: rng.between(2, 10),
      assistants: rng.between(0, 6),
      lecture_minutes: rng.between(5, 30),
      exercise_seconds: rng.between(12, 180) * 10,
    }

    if Setup.of(settings) is some(setup) { return setup }
  }
}

test "any set-up plays to its end, and approving the advice never breaks a room" (seed: Int) {
  var rng = random.new(seed)
  setup = draw_setup(edit rng)
  day = [Scenario.ordinary, Scenario.flaky, Scenario.blackout][rng.below(3)]
  var rehearsal = open_rooms(day, seed, setup)
  expect rehearsal.scene().tally.of(:working) == setup.students and rehearsal.proposals.is_empty()
  while not rehearsal.is_over() {
    rehearsal.tick()
    broken = rehearsal.lecture.broken_rooms()
    rehearsal.approve_all()
    rehearsal.send_assistants()
    expect rehearsal.lecture.broken_rooms().all(room => broken.has(room))
    expect rehearsal.scene().rooms.all(room => room.members.size <= setup.seats)
  }

  (now, script) = (rehearsal.lecture.now, rehearsal.lecture.script)
  expect now == setup.lecture_minutes * 60
  expect review.on_autopilot(script, now) == rehearsal.scene().tally
}
