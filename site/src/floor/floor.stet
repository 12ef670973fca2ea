// The whole class at a glance. Students are drawn above the rooms and not inside them, so that they
// glide from one place to the next.
import ../rules/planner { Proposal }
import ../rules/roster { Place }
import ../rules/scene { Scene, StudentScene }
import ../session
import ../words
import ./arrows { Arrows }
import ./layout { Layout, Point }
import ./room { Room }

var layout = Layout.for_window(Window.size().0)

task follow_window {
  loop {
    await Window.wait_for(["resize"])
    @layout = Layout.for_window(Window.size().0)
  }
}

pub view Floor(scene: Scene, proposals: List<Proposal>) {
  <svg
    class="floor"
    viewBox="0 0 {@layout.width()} {@layout.height()}"
    role="group"
    aria-label="The rooms"
  >
    for room in scene.rooms {
      <Door place={:room(room.id)} label="{words.room_name(room.id)}: {words.room_state(room)}">
        <Room room={room} layout={@layout}/>
      </Door>
    }
    <Door place={:lobby} label="Lobby: {scene.lobby().size} waiting">
      <Tray place={:lobby} title="Lobby" count={scene.lobby().size}/>
    </Door>
    <Tray place={:offline(none)} title="Offline" count={scene.offline().size}/>
    for student in scene.students {
      <Student
        student={student}
        at={@layout.position(scene, student.id)}
        on.click={if student.place is not :offline(_) { session.inspect(student.place) }}
      />
    }
    <Arrows proposals={proposals} scene={scene} layout={@layout}/>
  </svg>
}

// Makes a room or the lobby a button that opens it.
view Door(place: Place, label: Str, children: view()) {
  <g
    class="door"
    role="button"
    tabindex="0"
    aria-label={label}
    on.click={session.inspect(place)}
    on.keydown.enter.prevent={session.inspect(place)}
    on.keydown.space.prevent={session.inspect(place)}
  >
    children()
  </g>
}

view Tray(place: Place, title: Str, count: Size) {
  live box = @layout.box(place)

  <g class="tray" transform="translate({@box.x} {@box.y})">
    <rect class="walls" x="3" y="3" width={@box.width - 6.0} height={@box.height - 6.0} rx="10"/>
    <text class="room-number" x="12" y="20">"{title} · {count}"</text>
  </g>
}

view Student(student: StudentScene, at: Point, ...g) {
  <g
    class="student part-{student.part.name}"
    id="student-{student.id}"
    class.silent={student.is_silent}
    class.offline={student.place is :offline(_)}
    class.done={student.standing == :finished}
    style.translate="{at.x}px {at.y}px"
    data-tip="{words.name(student.id)} · {student.part.label} · {words.student_state(student)}"
    aria-hidden="true"
    ...
  >
    if student.has_hand_up { <circle class="ripple" r="9"/> }
    <circle class="head" r="8.5"/>
    <text y="3.5">
      if student.is_silent { "z" } else { {student.part.letter} }
    </text>
    if student.has_hand_up {
      <circle class="hand" cx="5" cy="-9" r="6"/>
      <text class="question" x="5" y="-5.8">"?"</text>
    }
  </g>
}
