// The assistants, and the rooms that need them most.
import ../rules/lecture { Lecture }
import ../rules/roster { RoomId }
import ../rules/staff { assistant_names }
import ../session
import ../words

// The list has a room for each assistant, and at least three. With no assistants to thin them out,
// it has every stuck room.
fn rooms_listed(assistants: Size, waiting: Size) -> Size {
  if assistants == 0 { waiting } else { min(waiting, max(assistants, 3)) }
}

pub view Assistants() {
  live lecture = session.rehearsal.lecture
  live staff = session.rehearsal.staff
  live waiting = @staff.waiting_rooms(@lecture)
  live sendable = min(@staff.free_count(), @waiting.size)
  live has_staff = not @staff.assignments.is_empty()

  <section class="assistants" class.unstaffed={not @has_staff} aria-label="Assistants">
    <header class="panel-heading">
      <h2>
        if @has_staff { "Assistants " } else { "No assistants " }
        <small>
          "{@waiting.size.with_noun("room", "rooms")} {if @has_staff { "waiting" } else { "stuck" }}"
        </small>
      </h2>
      if @has_staff {
        <button
          class="small"
          data-tip="Send every free assistant"
          data-tip-keys="S"
          disabled={@sendable == 0}
          on.click={session.send_assistants()}
        >
          "Send to most stuck"
        </button>
      }
    </header>
    <ul class="staff">
      for assistant, visit in @staff.assignments key assistant {
        <li class.busy={visit is not none}>
          <strong>{assistant_names[assistant]}</strong>
          if visit is some(it) {
            <small>"{words.room_name(it.room)} · {words.clock(it.ends_at - @lecture.now)}"</small>
          } else {
            <small>"free"</small>
          }
        </li>
      }
    </ul>
    <ol tabindex={if @has_staff { -1 } else { 0 }} aria-label="Stuck rooms">
      for room in @waiting[..rooms_listed(@staff.assignments.size, @waiting.size)] {
        <StuckRoom room={room} lecture={@lecture} can_send={@sendable > 0}/>
      }
      if @waiting.is_empty() { <li class="calm">"No room is waiting for help."</li> }
    </ol>
  </section>
}

view StuckRoom(room: RoomId, lecture: Lecture, can_send: Bool) {
  <li class="stuck-room">
    <strong>{words.room_name(room)}</strong>
    <span class="hold-up">{words.hold_up(lecture, room)}</span>
    <small class="lost">"{words.clock(lecture.troubles[room].seconds_lost)} lost"</small>
    if lecture.script.terms.assistants > 0 {
      <button
        class="small"
        aria-label="Send an assistant to {words.room_name(room)}"
        disabled={not can_send}
        on.click={session.send_assistant(room)}
      >
        "Send"
      </button>
    }
  </li>
}
