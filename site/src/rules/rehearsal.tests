import random
import ./drawn { draw_repair, draw_script }
import ./helpers { figures, run_until, script_of, walk_through_at }
import ./lecture { News, Person }
import ./script { Scenario }

test "a declined repair stays away for a minute" {
  var rehearsal = walk_through_at(10)
  first = copy rehearsal.proposals[0].repair
  rehearsal.decline(first)
  expect rehearsal.proposals.size == 1 and rehearsal.proposals[0].repair != first
  for _ in 0..11 { rehearsal.tick() }
  expect rehearsal.declined.size == 1
  rehearsal.tick()
  expect rehearsal.declined.is_empty()
}

test "a declined merger stays away for a minute, even if the other room becomes the smaller" {
  var rehearsal = Rehearsal(script_of("MT LWW", [(5, 4, :drops)]))
  expect planner.plan_of(rehearsal.proposals) == [:merge(0, 1)]
  rehearsal.decline(:merge(0, 1))
  for _ in 0..11 {
    rehearsal.tick()
    expect rehearsal.proposals.is_empty()
  }

  rehearsal.tick()
  expect planner.plan_of(rehearsal.proposals) == [:merge(1, 0)]
}

test "a merger frees the assistant in the room that it closes" {
  var rehearsal = walk_through_at(100)
  expect rehearsal.send_assistant(10) and rehearsal.repair(:merge(10, 21))
  expect rehearsal.staff.free_count() == 3
}

test "a raised hand or a silence ends in the lobby, and the assistant who came for it is freed" {
  var rehearsal = Rehearsal(script_of("MTLWM", [(5, 0, :raises_hand), (5, 0, :falls_silent)]))
  rehearsal.tick()
  expect rehearsal.send_assistant(0) and rehearsal.repair(:move(0, :lobby))
  expect rehearsal.staff.free_count() == 3 and rehearsal.lecture.people[0] == Person {}
  expect not rehearsal.repair(:move(0, :lobby))
}

test "nothing changes once everyone has been called back" {
  var rehearsal = walk_through_at(100)
  rehearsal.call_back()
  before = rehearsal.scene()
  rehearsal.tick()
  rehearsal.approve_all()
  rehearsal.send_assistants()
  expect rehearsal.scene() == before
}

// Checks the brief's first rule on the lists that the floor is drawn from.
fn expect_everyone_once(scene: Scene) {
  listed = scene.rooms.flat_map(room => room.members) + scene.lobby() + scene.offline()
  expect listed.sorted() == List.filled_by(200, id => id)
  expect scene.rooms.all(room => room.members.size <= 7)
}

test "a whole class keeps the rules under an erratic instructor" {
  set_time_limit(120s)
  scenario = each(Scenario.flaky, Scenario.blackout)
  seed = each(1, 2)
  var rehearsal = Rehearsal(script.write(scenario, seed)), rng = random.new(seed)
  while not rehearsal.is_over() {
    rehearsal.tick()
    broken = rehearsal.lecture.broken_rooms()
    match rng.below(8) {
      0 => rehearsal.approve_all()
      1 => rehearsal.send_assistants()
      2 | 3 => _ = rehearsal.repair(:move(rng.below(200), :room(rng.below(40))))
      4 => if rng.choice(rehearsal.proposals) is some(it) { rehearsal.decline(it.repair) }
      else => if rng.choice(rehearsal.proposals) is some(it) { expect rehearsal.repair(it.repair) }
    }

    expect rehearsal.lecture.broken_rooms().all(room => broken.has(room))
    expect_everyone_once(rehearsal.scene())
  }
}

test "a room that a merger would mend isn't called unmendable, whichever room it's for" {
  rehearsal = Rehearsal(script_of("MT LW MMMMM", []))
  expect planner.plan_of(rehearsal.proposals) == [:merge(1, 0)]
  expect rehearsal.unmendable_rooms() == [2]
}

test "someone in the lobby who has finished isn't reported as lacking a seat" {
  var rehearsal =
    Rehearsal(script_of("MTLW MLW MMMM MTLWMMMW", [(505, 1, :drops), (510, 1, :returns)]))
  run_until(edit rehearsal, 500)
  expect rehearsal.repair(:move(1, :room(1)))
  rehearsal.tick()
  expect rehearsal.repair(:merge(1, 2))
  rehearsal.tick()
  expect rehearsal.lecture.roster.students_at(:lobby) == [1, 18]
  for to in 0..4 { rehearsal.decline(:move(18, :room(to))) }
  expect rehearsal.unseated_students() == [18]
}

test "someone who returns to a full room after every room has finished is found a seat" {
  var rehearsal =
    Rehearsal(script_of("MTLWMTL MTLWM MTLW MTLW", [(10, 6, :drops), (600, 6, :returns)]))
  run_until(edit rehearsal, 10)
  expect rehearsal.repair(:move(11, :room(0)))
  run_until(edit rehearsal, 600)
  expect figures(rehearsal.lecture) == [1, 0, 0, 19, 0]
  expect planner.plan_of(rehearsal.proposals) == [:move(6, :room(1))]
  rehearsal.approve_all()
  rehearsal.call_back()
  expect figures(rehearsal.lecture) == [0, 0, 1, 19, 0]
}

fn repairs_in(news: [News]) -> List<Repair> {
  news.filter_map(it => if it.event is :repaired(repair, _) { repair } else { none })
}

test "Approve all makes just the repairs that were showing, and all of them" (seed: Int) {
  var rng = random.new(seed)
  var rehearsal = Rehearsal(draw_script(edit rng))
  while not rehearsal.is_over() {
    rehearsal.tick()
    if not rng.chance(0.1) { continue }
    (showing, told) = (planner.plan_of(rehearsal.proposals), rehearsal.lecture.news.size)
    rehearsal.approve_all()
    expect repairs_in(rehearsal.lecture.news[told..])
      == if rehearsal.is_over() { [] } else { showing }
  }
}

test "the advice always allows for what was showing, and for the last minute's refusals" (
  seed: Int,
) {
  var rng = random.new(seed), refusals = List<(Int, Repair)>()
  var rehearsal = Rehearsal(draw_script(edit rng))
  while not rehearsal.is_over() {
    shown = copy rehearsal.proposals
    match (rng.below(6), rng.choice(shown)) {
      (0, some(it)) => {
        rehearsal.decline(it.repair)
        refusals.push((rehearsal.lecture.now, it.repair))
      }
      (1, _) => if not rehearsal.repair(draw_repair(edit rng, rehearsal.lecture)) { continue }
      else => rehearsal.tick()
    }

    declined = refusals.filter(((at, _)) => rehearsal.lecture.now < at + 60).map(it => it.1)
    expect rehearsal.proposals
      == planner.propose(rehearsal.lecture, shown: shown, declined: declined)
  }
}
