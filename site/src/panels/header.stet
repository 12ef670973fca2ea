// The bar along the top, with the clock and its controls.
import icons { Icon }
import ../replay
import ../session { Speed }
import ../words

pub view Header() {
  <header class="top">
    <h1><Icon name={icons.puzzle}/><span>"Breakout Rooms " <em>"Falling Apart"</em></span></h1>
    <p class="clock" role="timer">
      <strong>{words.clock(replay.scene.now)}</strong>
      <span>" of {words.clock(replay.scene.terms.lecture_seconds)}"</span>
    </p>
    if session.phase == :running { <ClockControls/> }
    if session.phase == :debrief { <ReplayControls/> }
    <button
      class="ghost icon"
      aria-label="How it works"
      data-tip="How it works"
      data-tip-keys="?"
      on.click={session.show_help(true)}
    >
      <Icon name={icons.circle_question_mark}/>
    </button>
  </header>
}

view ClockControls() {
  live label = if session.is_paused { "Resume" } else { "Pause" }

  <button
    class="pause"
    class.primary={session.is_paused}
    aria-label={@label}
    on.click={session.toggle_pause()}
  >
    <Icon name={if session.is_paused { icons.play } else { icons.pause }}/>
    <span class="label">{@label}</span>
  </button>
  <div class="segmented" role="group" aria-label="Speed">
    for speed in Speed.all {
      <button aria-pressed={speed == session.speed} on.click={session.set_speed(speed)}>
        "{speed.times}×"
      </button>
    }
  </div>
  <button
    class.primary={session.scene.tally.of(:working) == 0}
    aria-label="Call everyone back"
    on.click={session.call_back()}
  >
    <Icon name={icons.megaphone}/><span class="label">"Call everyone back"</span>
  </button>
}

view ReplayControls() {
  <button class="pause" on.click={replay.toggle()}>
    <Icon name={if replay.is_playing { icons.pause } else { icons.history }}/>
    if replay.is_playing { "Stop" } else { "Replay" }
  </button>
  <input
    type="range"
    aria-label="Moment to show"
    aria-valuetext={words.clock(replay.scene.now)}
    min="0"
    max={replay.last_frame}
    value={replay.position}
    on.input={replay.seek(value)}
  />
}
