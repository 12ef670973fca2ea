// A room is drawn as a jigsaw, with a piece for each part. A part that nobody holds leaves a hole.
import ../rules/parts { Part }
import ../rules/scene { RoomScene }
import ../rules/staff { assistant_names }
import ../rules/terms { Terms }
import ../words
import ./layout { Layout, cell_height, cell_width, table }

const bar_width = cell_width - 24.0

pub view Room(room: RoomScene, terms: Terms, layout: Layout) {
  live box = layout.box(:room(room.id))

  <g
    class="room is-{room.status.name}"
    id="room-{room.id + 1}"
    transform="translate({@box.x} {@box.y})"
  >
    <rect class="walls" x="3" y="3" width={cell_width - 6.0} height={cell_height - 6.0} rx="10"/>
    <text class="room-number" x="12" y="19">"{room.id + 1}"</text>
    if room.status == :closed {
      <text class="remark" x={table.x} y={table.y + 2.0}>
        if room.closed_by == :break_up { "broken up" } else { "merged" }
      </text>
    } else {
      <text class="caption" x={cell_width - 12.0} y="19">{caption(terms, room)}</text>
      <Puzzle room={room} parts={terms.all_parts()}/>
      if trouble(terms, room) is some(text) {
        <text
          class="trouble"
          x={table.x}
          y="92"
          textLength={if is_too_wide(text) { bar_width } else { none }}
          lengthAdjust="spacingAndGlyphs"
        >
          {text}
        </text>
      }
      if room.assistant is some(assistant) {
        <g class="assistant" transform="translate({table.x} {table.y})">
          <rect x="-18" y="-10" width="36" height="20" rx="10"/>
          <text y="4">{assistant_names[assistant]}</text>
        </g>
      }
      <rect class="track" x="12" y="95" width={bar_width} height="3" rx="1.5"/>
      <rect
        class="bar"
        x="12"
        y="95"
        width={bar_width * F64(room.progress) / F64(terms.whole_exercise())}
        height="3"
        rx="1.5"
      />
    }
  </g>
}

fn caption(terms: Terms, room: RoomScene) -> Text {
  match room.status {
    :working | :stuck | :broken => words.percent(terms, room.progress)
    else => words.room_state(terms, room)
  }
}

fn trouble(terms: Terms, room: RoomScene) -> Text? {
  match room.status {
    :broken if room.missing.size > 1 => "{room.missing.size} parts short"
    :broken | :stuck => words.room_state(terms, room)
    else => none
  }
}

// Guesses whether a long name has to be squeezed to fit its room.
fn is_too_wide(text: Str) -> Bool {
  width = text.chars.list().sum(letter => match letter {
    ' ' | 'f' | 'i' | 'j' | 'l' | 'r' | 't' => 4.5
    'm' | 'w' => 11.5
    'a'..='z' | '0'..='9' => 7.0
    else => 11.0
  })

  width > bar_width
}

// This is the top left piece. It has a tab on its right and a socket on its other side, so that the
// pieces lock together as it's turned. Four make a square, and any other number a circle.
fn piece(pieces: Size) -> Text {
  if pieces == 4 {
    return "M-21-17a4 4 0 0 1 4-4H0V-13a4.2 4.2 0 1 1 0 5V0H-8a4.2 4.2 0 1 0-5 0H-21Z"
  }

  angle = (360.0 / F64(pieces)).to_radians()
  [near, far, rim] = [11.5, 16.0, 22.0].map(reach => {
    "{(-reach * angle.sin()).to_fixed(2)} {(-reach * angle.cos()).to_fixed(2)}"
  }) else panic("there are three points")

  "M0 0L{near}A3.4 3.4 0 1 0 {far}L{rim}A22 22 0 0 1 0-22V-16A3.4 3.4 0 1 1 0-11.5Z"
}

view Puzzle(room: RoomScene, parts: List<Part>) {
  live outline = piece(parts.size)

  <g class="puzzle" transform="translate({table.x} {table.y})">
    for part in parts {
      <g transform="rotate({part * 360 / parts.size})">
        <path
          class="piece part-{part}"
          class.missing={room.missing.has(part)}
          class.silent={room.silent.has(part)}
          d={@outline}
        />
      </g>
    }
    if room.status == :finished { <path class="tick" d="M-9 0l6 7l12-14"/> }
  </g>
}
