// A close look at one room or the lobby, where the instructor can make repairs of their own.
import widgets/dialog
import widgets/menus
import ../rules/choices
import ../rules/parts { Label }
import ../rules/repairs { Repair }
import ../rules/roster { Place, RoomId, StudentId }
import ../rules/scene { RoomScene, Scene, StudentScene }
import ../rules/staff { assistant_names }
import ../rules/terms { Terms }
import ../session
import ../words

live roster = session.rehearsal.lecture.roster
live can_act = session.phase == :running

pub view Inspector(place: Place, scene: Scene) {
  live present = scene.students.filter(student => student.place == place)

  <dialog.Dialog
    class="inspector"
    aria-label={words.place_name(place)}
    on.close={session.inspect(none)}
  >
    <header class="dialog-heading">
      <h2>{words.place_name(place)}</h2>
      <button class="ghost" on.click={session.inspect(none)}>"Close"</button>
    </header>
    if place is :room(room) {
      <p class="summary is-{scene.rooms[room].status.name}">
        {summary(scene.terms, scene.rooms[room])}
      </p>
    } else {
      <p class="summary">
        "Students wait here if their group's room is full or was broken up, or if you send them."
      </p>
    }
    <ul tabindex="-1">
      for student in @present {
        <Member student={student} label={scene.terms.parts[student.part]}/>
      }
      if @present.is_empty() { <li>"Nobody is here."</li> }
    </ul>
    if place is :room(room) {
      away = scene.students.filter(student => student.place == :offline(room))
      if not away.is_empty() {
        <p class="away">
          "Offline: {away.map(student => absentee(scene.terms, student)).join(", ")}"
        </p>
      }
      if @can_act and @roster.has_work_left(room) { <RoomActions room={scene.rooms[room]}/> }
      if @can_act and session.rehearsal.can_break_up(room) { <BreakUp room={room}/> }
    }
  </dialog.Dialog>
}

fn summary(terms: Terms, room: RoomScene) -> Text {
  figures = "{words.percent(terms, room.progress)} done, with {room.members.size} of {terms.seats} seats taken."
  match room.status {
    :working => "Working. {figures}"
    :stuck => "Stuck, and working slowly. {figures}"
    :broken => "Can't finish, as it has {words.lacking(terms, room.missing)}. {figures}"
    :empty => "Empty. {figures}"
    :finished => "Finished, so anyone here is free to help another room."
    :closed if room.closed_by == :break_up => "Closed, as it was broken up."
    :closed => "Closed by a merger."
  }
}

fn absentee(terms: Terms, student: StudentScene) -> Text {
  remark = if student.standing == :finished { ", finished" } else { "" }
  "{words.name(student.id)} ({terms.parts[student.part].name}{remark})"
}

view Member(student: StudentScene, label: Label) {
  <li class="member">
    <span class="token part-{student.part}" aria-hidden="true">{label.mark}</span>
    <div>
      <strong>{words.name(student.id)}</strong>
      <small>"{label.name} · {words.student_state(student)}"</small>
    </div>
    if @can_act {
      if repairs.is_only_holder(@roster, student.id) {
        <small class="needed">"Only holder"</small>
      } else {
        <MoveMenu id={student.id}/>
      }
    }
  </li>
}

view MoveMenu(id: StudentId) {
  live destinations = choices.destinations(session.rehearsal.lecture, id)

  <menus.Menu
    class="small"
    popup_class="long-menu"
    aria-label="Move {words.name(id)}"
    disabled={@destinations.is_empty()}
  >
    view label() { "Move to…" }
    for at, to in @destinations key at { <Choice place={to} repair={:move(id, to)}/> }
  </menus.Menu>
}

view RoomActions(room: RoomScene) {
  live partners = choices.merger_hosts(session.rehearsal.lecture, room.id)

  <footer>
    <menus.Menu popup_class="long-menu" disabled={@partners.is_empty()}>
      view label() { "Merge into…" }
      for other in @partners {
        <Choice place={:room(other)} repair={:merge(room.id, other)}/>
      }
    </menus.Menu>
    if room.assistant is some(assistant) {
      <p>"{assistant_names[assistant]} is helping here."</p>
    } else if room.status == :stuck and @roster.terms.assistants > 0 {
      <button
        class="primary"
        disabled={session.rehearsal.staff.free_count() == 0}
        on.click={session.send_assistant(room.id)}
      >
        "Send an assistant"
      </button>
    }
  </footer>
}

// The clock waits while the panel is open, so what's shown here stays true until the click.
view BreakUp(room: RoomId) {
  <section class="break-up" aria-label="Break-up">
    <h3>"If you break it up"</h3>
    <ul>
      for line in words.break_up_preview(@roster, room) { <li>{line}</li> }
    </ul>
    <small>"The room closes for good, and its absent students return to the lobby."</small>
    <button
      class="danger"
      on.click={
        session.break_up(room)
        session.inspect(none)
      }
    >
      "Break up this room"
    </button>
  </section>
}

view Choice(place: Place, repair: Repair) {
  <menus.MenuItem
    aria-label={words.remedy(@roster, repair)}
    on.click={
      session.repair(repair)
      session.inspect(none)
    }
  >
    if place is :room(room) {
      "{words.room_name(room)}, {words.room_state(@roster.terms, session.scene.rooms[room])}"
    } else {
      "Lobby"
    }
    <small class="price">{words.cost(@roster, repair)}</small>
  </menus.MenuItem>
}
