import random
import ./script { Scenario }

fn walk_through_at(time: Int) -> Rehearsal {
  var rehearsal = Rehearsal(script.write(:walk_through, 0))
  while rehearsal.lecture.now < time { rehearsal.tick() }
  rehearsal
}

test "a declined repair stays away for a minute" {
  var rehearsal = walk_through_at(10)
  first = copy rehearsal.proposals[0].repair
  rehearsal.decline(first)
  expect rehearsal.proposals.size == 1 and rehearsal.proposals[0].repair != first
  for _ in 0..11 { rehearsal.tick() }
  expect rehearsal.declined.size == 1
  rehearsal.tick()
  expect rehearsal.declined.is_empty()
}

test "a merger frees the assistant in the room that it closes" {
  var rehearsal = walk_through_at(100)
  expect rehearsal.send_assistant(10) and rehearsal.repair(:merge(10, 21))
  expect rehearsal.staff.free_count() == 3
}

test "nothing changes once everyone has been called back" {
  var rehearsal = walk_through_at(100)
  rehearsal.call_back()
  before = rehearsal.scene()
  rehearsal.tick()
  rehearsal.approve_all()
  rehearsal.send_assistants()
  expect rehearsal.scene() == before
}

// Checks the brief's first rule on the lists that the floor is drawn from.
fn expect_everyone_once(scene: Scene) {
  listed = scene.rooms.flat_map(room => room.members) + scene.lobby() + scene.offline()
  expect listed.sorted() == List.filled_by(200, id => id)
  expect scene.rooms.all(room => room.members.size <= 7)
}

test "a whole class keeps the rules under an erratic instructor" {
  set_time_limit(120s)
  scenario = each(Scenario.flaky, Scenario.blackout)
  seed = each(1, 2)
  var rehearsal = Rehearsal(script.write(scenario, seed)), rng = random.new(seed)
  while not rehearsal.is_over() {
    rehearsal.tick()
    broken = rehearsal.lecture.broken_rooms()
    match rng.below(8) {
      0 => rehearsal.approve_all()
      1 => rehearsal.send_assistants()
      2 | 3 => _ = rehearsal.repair(:move(rng.below(200), rng.below(40)))
      4 => if rng.choice(rehearsal.proposals) is some(it) { rehearsal.decline(it.repair) }
      else => if rng.choice(rehearsal.proposals) is some(it) { expect rehearsal.repair(it.repair) }
    }

    expect rehearsal.lecture.broken_rooms().all(room => broken.has(room))
    expect_everyone_once(rehearsal.scene())
  }
}
