// After the call-back, the floor can be wound back to any earlier moment.
import ./session

// This is none while the floor shows the present.
var frame: Size? = none

pub var is_playing = false

pub live last_frame = session.past.size
pub live position = @frame else @last_frame
pub live scene = session.past.get(@position) else session.scene

pub fn seek(position: Int) {
  @is_playing = false
  @frame = Size.of(position)
}

pub fn toggle() {
  if @position >= @last_frame { @frame = 0 }
  @is_playing = not @is_playing
}

task play {
  run while @is_playing

  while @position < @last_frame {
    await sleep(150ms)
    @frame = @position + 1
  }

  @is_playing = false
}

task return_to_the_present {
  restart on session.phase

  @is_playing = false
  @frame = none
}
