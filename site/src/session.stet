// The rehearsal that's on screen, and the clock that drives it.
import ./rules/lecture { tick_seconds }
import ./rules/rehearsal { Rehearsal }
import ./rules/repairs { Repair }
import ./rules/roster { RoomId }
import ./rules/scene { Scene }
import ./rules/script { Scenario }

pub table Speed | times: Int {
  slow          | 2
  normal        | 5
  fast          | 20
}

pub type Phase = setup | running | debrief

pub var scenario = Scenario.flaky
pub var seed = new_seed()
pub var rehearsal = Rehearsal(script.write(@scenario, @seed))
pub var speed = Speed.normal
pub var is_paused = false
var has_started = false

// How the floor looked just before each tick.
var past: List<Scene> = []

pub live scene = @rehearsal.scene()
pub live history = @past.map(scene => scene.tally) + [@scene.tally]

pub live phase: Phase = if not @has_started {
  :setup
} else if @rehearsal.is_over() {
  :debrief
} else {
  :running
}

fn new_seed() -> Int { Random.below(1_000_000) }

pub fn choose(scenario: Scenario) { @scenario = scenario }

pub fn start() {
  @rehearsal = Rehearsal(script.write(@scenario, @seed))
  @past = []
  @has_started = true
  @is_paused = false
}

pub fn toggle_pause() { @is_paused = not @is_paused }

pub fn set_speed(speed: Speed) { @speed = speed }

pub fn repair(repair: Repair) { _ = @rehearsal.repair(repair) }

pub fn approve_all() { @rehearsal.approve_all() }

pub fn decline(repair: Repair) { @rehearsal.decline(repair) }

pub fn send_assistant(room: RoomId) { _ = @rehearsal.send_assistant(room) }

pub fn send_assistants() { @rehearsal.send_assistants() }

task run_clock {
  run while @phase == :running and not @is_paused

  loop {
    await sleep(1s * tick_seconds / @speed.times)
    @past.push(@scene)
    @rehearsal.tick()
  }
}
