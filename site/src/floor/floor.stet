// The whole class at a glance. Students are drawn above the rooms and not inside them, so that they
// glide from one place to the next.
import page
import extra/sortable/dragging
import ../rules/planner { Proposal }
import ../rules/repairs
import ../rules/roster { OnlinePlace, StudentId }
import ../rules/scene { Scene, StudentScene }
import ../session
import ../words
import ./arrows { Arrow }
import ./layout { Box, Layout, Point, largest_scale }
import ./room { Room }
import ./seats { head_radius }

var window_size = Window.size()

task follow_window {
  loop {
    await Window.wait_for(["resize"])
    @window_size = Window.size()
  }
}

pub view Floor(scene: Scene, proposals: List<Proposal>) {
  // Where the pointer is on the floor, while a student is being carried.
  var hand = Point { x: 0.0, y: 0.0 }

  live layout = Layout.for_window(@window_size.0, @window_size.1, scene)

  live drag = dragging.drag<StudentId>(
    on.lift: lift(value),
    on.follow: follow(),
    on.drop: put_down(),
    on.cancel: session.carry(none),
  )

  task give_up_on_escape {
    run while session.carried is not none

    await Window.wait_for_key("Escape")
    session.carry(none)
  }

  // The floor can scroll under a pointer that's still.
  task follow_scrolling {
    run while session.carried is not none

    await page.watch_rect("#floor", _ => follow())
  }

  fn lift(id: StudentId) {
    follow()
    session.carry(id)
  }

  fn follow() {
    frame = page.rect("#floor") else return
    @hand = @layout.from_window(
      Point { x: @drag.pointer.x, y: @drag.pointer.y },
      Box { x: frame.x, y: frame.y, width: frame.width, height: frame.height },
    )
  }

  fn put_down() {
    id = copy (session.carried else return)
    session.carry(none)
    if not is_in_sight(@drag.pointer) { return }
    to = @layout.place_at(@hand) else return
    if session.rehearsal.lecture.roster.students[id].place != to { session.repair(:move(id, to)) }
  }

  <div id="floor-frame" class="frame" class.scrolls={@layout.scrolls}>
    <svg
      id="floor"
      class="floor"
      viewBox="0 0 {@layout.width()} {@layout.height()}"
      style.max-width="{@layout.width() * largest_scale}px"
      role="group"
      aria-label="The rooms"
      on.touchmove={if @drag.is_lifted { event.prevent_default() }}
    >
      for room in scene.rooms {
        <Door
          place={:room(room.id)}
          label="{words.room_name(room.id)}: {words.room_state(scene.terms, room)}"
        >
          <Room room={room} terms={scene.terms} layout={@layout}/>
        </Door>
      }
      <Door place={:lobby} label="Lobby: {scene.lobby().size} waiting">
        <Tray box={@layout.box(:lobby)} title="Lobby" count={scene.lobby().size}/>
      </Door>
      <Tray
        box={@layout.box(:offline(none))}
        title="Offline"
        count={scene.offline().size}
        finished={scene.offline().count(id => scene.students[id].standing == :finished)}
      />
      // A raised hand is drawn last, so that no neighbor covers it.
      for student in scene.students.sorted_by(student => student.has_hand_up) {
        label = scene.terms.parts[student.part]
        is_here = student.place is not :offline(_)
        can_drag = is_here and session.phase == :running
        <Student
          student={student}
          mark={label.mark}
          at={@layout.position(scene, student.id)}
          id="student-{student.id}"
          class.movable={can_drag}
          class.lifted={session.carried == student.id}
          data-tip="{words.name(student.id)} · {label.name} · {words.student_state(student)}"
          on.pointerdown={if can_drag { @drag.begin(student.id, event.handle) }}
          on.click={if is_here { session.inspect(student.place) }}
        />
      }
      if session.carried is some(id) {
        student = scene.students[id]
        <Student
          student={student}
          mark={scene.terms.parts[student.part].mark}
          at={@hand}
          class="carried"
        />
      } else {
        <Arrow proposals={proposals} scene={scene} layout={@layout}/>
      }
    </svg>
  </div>
}

// A floor that scrolls runs on past its frame, or on a narrow screen past the stage.
fn is_in_sight(pointer: dragging.Point) -> Bool {
  ["#stage", "#floor-frame"].all(selector => {
    box = page.rect(selector) else panic("the floor is drawn in its frame, in the stage")
    box.y <= pointer.y < box.y + box.height
  })
}

// Whether the student who's being carried can't be put here.
fn is_barred(place: OnlinePlace) -> Bool {
  id = session.carried else return false
  not repairs.is_allowed(session.rehearsal.lecture.roster, :move(id, place))
}

// Makes a room or the lobby a button that opens it.
view Door(place: OnlinePlace, label: Str, children: view()) {
  <g
    class="door"
    class.barred={is_barred(place)}
    role="button"
    tabindex="0"
    aria-label={label}
    on.click={session.inspect(place)}
    on.keydown.enter.prevent={session.inspect(place)}
    on.keydown.space.prevent={session.inspect(place)}
  >
    children()
  </g>
}

// Those who went offline after finishing aren't among the dropouts, so the tray says how many they
// are.
view Tray(box: Box, title: Str, count: Size, finished: Size = 0) {
  <g class="tray" transform="translate({box.x} {box.y})">
    <rect class="walls" x="3" y="3" width={box.width - 6.0} height={box.height - 6.0} rx="10"/>
    <text class="room-number" x="12" y="20">
      "{title} · {count}" if finished > 0 { ", of whom {finished} had finished" }
    </text>
  </g>
}

view Student(student: StudentScene, mark: Str, at: Point, ...g) {
  <g
    class="student part-{student.part}"
    class.silent={student.is_silent}
    class.offline={student.place is :offline(_)}
    class.catching-up={student.standing == :catching_up}
    class.done={student.standing == :finished}
    style.translate="{at.x}px {at.y}px"
    role="presentation"
    aria-hidden="true"
    ...
  >
    if student.has_hand_up { <circle class="ripple" r="9"/> }
    <circle class="head" r={head_radius}/>
    <text y="4">
      if student.is_silent { "z" } else { {mark} }
    </text>
    if student.has_hand_up {
      <circle class="hand" cx="7" cy="-8" r="5.5"/>
      <text class="question" x="7" y="-4.8">"?"</text>
    }
  </g>
}
