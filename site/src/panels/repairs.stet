// The console's proposals, for the instructor to approve or decline.
import icons { Icon }
import ../floor/arrows
import ../rules/choices
import ../rules/lecture { Lecture }
import ../rules/planner { Proposal }
import ../session
import ../words

pub view Repairs() {
  live proposals = session.rehearsal.proposals
  live unmendable = session.rehearsal.unmendable_rooms()
  live too_full =
    @unmendable.filter(room => choices.is_too_full_to_mend(session.rehearsal.lecture, room))
  live unseated = session.rehearsal.unseated_students()

  <section class="repairs" aria-label="Repairs">
    <header class="panel-heading">
      <h2>"Repairs"</h2>
      <button
        class="small"
        data-tip="Approve every proposal in the list"
        data-tip-keys="Shift+A"
        disabled={@proposals.is_empty()}
        on.click={session.approve_all()}
      >
        "Approve all"
      </button>
    </header>
    <ul tabindex="-1">
      for proposal in @proposals {
        <Card proposal={proposal} lecture={session.rehearsal.lecture}/>
      }
      if not @unmendable.is_empty() {
        <li class="unmendable">
          "Nothing to propose for {words.room_series(@unmendable)} yet. A student may return"
          if session.scene.rooms.count(room => room.status != :closed) > 1 {
            ", or another room may finish and free someone"
          }
          "."
          if not @too_full.is_empty() {
            " The lobby has what's missing from {words.room_series(@too_full)}, so you could send "
            "someone to the lobby to free a seat."
          }
          if @unmendable.any(room => session.rehearsal.can_break_up(room)) {
            " Or open a red room and break it up."
          }
        </li>
      }
      if not @unseated.is_empty() {
        <li class="unmendable">
          "There's no seat to propose for {@unseated.size.with_noun("student", "students")} in the lobby."
        </li>
      }
      if @proposals.is_empty() and @unmendable.is_empty() and @unseated.is_empty() {
        <li class="calm"><Icon name={icons.puzzle}/>"No room is waiting for a part."</li>
      }
    </ul>
  </section>
}

view Card(proposal: Proposal, lecture: Lecture) {
  live remedy = words.remedy(lecture.roster, proposal.repair)

  <li
    class="proposal"
    on.pointerenter={arrows.point_at(proposal.repair)}
    on.pointerleave={arrows.point_at(none)}
    on.focusin={arrows.focus_on(proposal.repair)}
    on.focusout={arrows.focus_on(none)}
  >
    match proposal.repair {
      :move(id, _) => {
        part = lecture.roster.students[id].part
        <span class="token part-{part}" aria-hidden="true">
          {lecture.roster.terms.parts[part].mark}
        </span>
      }
      :merge(_, _) => <span class="token"><Icon name={icons.merge}/></span>
    }
    <h3 class.urgent={lecture.status(proposal.room) == :broken}>{problem(lecture, proposal)}</h3>
    if lecture.troubles[proposal.room].broken_since is some(since) {
      <small class="waited">"for {words.clock(lecture.now - since)}"</small>
    }
    <p class="remedy">
      {@remedy}
      if lecture.roster.is_finished(proposal.room) { ", which has finished" }
      if not proposal.keeps.is_empty() {
        ", to make space for {words.series(proposal.keeps.map(id => words.name(id)), "and")}"
      }
    </p>
    <small class="cost">{words.cost(lecture.roster, proposal.repair)}</small>
    <div class="buttons">
      <button
        class="ghost small"
        aria-label="Not this: {@remedy}"
        data-tip="Set this aside for a minute, and look for another way"
        on.click={session.decline(proposal.repair)}
      >
        "Not this"
      </button>
      <button
        class="primary small"
        aria-label="Approve: {@remedy}"
        on.click={session.repair(proposal.repair)}
      >
        "Approve"
      </button>
    </div>
  </li>
}

fn problem(lecture: Lecture, proposal: Proposal) -> Text {
  if proposal.repair is :merge(from, into)
      and [from, into].all(it => lecture.status(it) == :broken) {
    return "{words.room_series([from, into])} both lack parts"
  }

  room = words.room_name(proposal.room)
  lacking = words.lacking(lecture.roster.terms, lecture.roster.missing_parts(proposal.room))
  match proposal.purpose {
    :fills_gap | :merges => "{room} has {lacking}"
    :makes_space => "{room} has {lacking}, and too few seats"
    :refills => "{room} is empty, and the lobby has every part"
    :seats_from_lobby => "Waiting in the lobby"
  }
}
