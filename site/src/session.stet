// The rehearsal that's on screen, and the clock that drives it.
import json
import storage
import widgets/dialog
import widgets/toasts
import ./rules/form { Form }
import ./rules/lecture { tick_seconds }
import ./rules/opening { open_rooms }
import ./rules/rehearsal { Rehearsal }
import ./rules/repairs { Repair }
import ./rules/review { Attempt }
import ./rules/roster { Place, RoomId, StudentId }
import ./rules/scene { Scene }
import ./rules/script { Scenario }
import ./rules/setup { Setup, standard }
import ./words

pub table Speed | times: Int {
  slow          | 2
  normal        | 5
  fast          | 20
}

pub type Phase = setup | running | debrief

pub var scenario = Scenario.flaky
var seed = new_seed()

// The last set-up that opened the rooms. The default isn't the standard one, since a slot doesn't
// save its default over text that it can't read.
live saved = storage.slot<Setup?>("setup", none, from_text: read_saved)
pub var was_save_unreadable = @saved.is_unreadable

// A set-up that breaks a limit counts as unreadable.
fn read_saved(text: Str) -> (Setup?)? { some(some(try json.try_decode<Setup>(text))) }

// The instructor's set-up as it last stood when it was acceptable, and as it's typed.
var own: Setup = @saved.value else standard
pub var form = Form(@own)

pub live can_open = @scenario == :walk_through or @form.setup() is not none
pub live setup = @scenario.setup(@own)
pub var rehearsal = open_rooms(@scenario, @seed, @own)
pub var speed = Speed.normal
pub var is_paused = false
pub var inspected: Place? = none
pub var carried: StudentId? = none
pub var is_help_open = false
var has_started = false

// How the floor looked just before each tick.
pub var past: List<Scene> = []

// The previous try since this class was drawn, which is shown only if it met the same mishaps.
var previous: Attempt? = none

pub live last_try: Attempt? = if @previous is some(it) and it.is_comparable(@scenario, @setup) {
  it
} else {
  none
}

pub live scene = @rehearsal.scene()
pub live history = @past.map(scene => scene.tally) + [@scene.tally]

pub live phase: Phase = if not @has_started {
  :setup
} else if @rehearsal.is_over() {
  :debrief
} else {
  :running
}

fn new_seed() -> Int { Random.below(1_000_000) }

pub fn choose(scenario: Scenario) {
  @scenario = scenario
  reset()
}

pub fn revise(take form: Form) {
  @form = form
  @own = @form.setup() else return
  reset()
}

pub fn start() {
  if not @can_open { return }
  if @scenario != :walk_through {
    @saved.set(@own)
    @was_save_unreadable = false
  }

  @has_started = true
}

pub fn change_setup() {
  @previous = Attempt { scenario: @scenario, setup: @setup, ending: @scene.tally }
  reset()
}

pub fn retry() {
  change_setup()
  start()
}

pub fn new_class() {
  @seed = new_seed()
  @previous = none
  reset()
}

// Until the rooms open, the floor previews the rehearsal that they'd open on.
fn reset() {
  @rehearsal = open_rooms(@scenario, @seed, @own)
  @past = []
  @has_started = false
  @is_paused = false
}

pub fn toggle_pause() { @is_paused = not @is_paused }

pub fn set_speed(speed: Speed) { @speed = speed }

pub fn inspect(take place: Place?) { @inspected = place }

pub fn show_help(is_open: Bool) { @is_help_open = is_open }

pub fn carry(take student: StudentId?) { @carried = student }

pub fn repair(repair: Repair) {
  if repairs.refusal(@rehearsal.lecture.roster, repair) is some(refusal) {
    toasts.show(words.refusal(@scene.terms, refusal), kind: :warning)
  } else {
    _ = @rehearsal.repair(repair)
  }
}

pub fn break_up(room: RoomId) { _ = @rehearsal.break_up(room) }

pub fn approve_all() { @rehearsal.approve_all() }

pub fn decline(repair: Repair) { @rehearsal.decline(repair) }

pub fn send_assistant(room: RoomId) { _ = @rehearsal.send_assistant(room) }

pub fn send_assistants() { @rehearsal.send_assistants() }

pub action call_back() {
  skip if running

  is_sure = await dialog.confirm(
    "Call everyone back at {words.clock(@scene.now)}?",
    detail: words.stakes(@rehearsal.lecture, @scene.tally),
    accept: "Call them back",
    decline: "Not yet",
  )

  if is_sure { @rehearsal.call_back() }
}

// The clock waits for a dialog or a drag, so that the class doesn't change under the instructor.
pub live is_held =
  call_back.running or @is_help_open or @inspected is not none or @carried is not none

task run_clock {
  run while @phase == :running and not @is_paused and not @is_held

  var due = Clock.monotonic()
  loop {
    // The time that a tick takes comes out of the next wait, so a large class doesn't run slow.
    now = Clock.monotonic()
    due = max(due + 1s * tick_seconds / @speed.times, now)
    await sleep(due - now)

    // A class shouldn't fall apart while the instructor is in another tab.
    if not Window.is_visible() { continue }
    @past.push(@scene)
    @rehearsal.tick()
  }
}
