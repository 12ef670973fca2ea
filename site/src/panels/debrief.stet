// What the panel shows once everyone is back: who was left stranded, and how it compares.
import ../rules/lecture { Lecture, Standing }
import ../rules/review { StrandedGroup }
import ../rules/scene { Tally }
import ../session
import ../words
import ./register { Register }

pub view Debrief() {
  var is_register_open = false
  live lecture = session.rehearsal.lecture
  live tally = session.scene.tally

  <section class="debrief" aria-label="Debrief">
    <div class="report">
      <h2 tabindex="-1" autofocus class="is-{worst(@tally).name}">
        {verdict(@tally.of(:stranded))}
      </h2>
      <p class="timing">{timing(@tally, @lecture.script.terms.lecture_seconds)}</p>
      <Comparison tally={@tally}/>
      <Effort effort={review.effort(@lecture, session.rehearsal.staff)}/>
      if @tally.of(:stranded) > 0 {
        <h3>"Who was left stranded"</h3>
        <ul class="stranded">
          for group in review.stranded_groups(@lecture) {
            <Group group={group} lecture={@lecture}/>
          }
        </ul>
      }
    </div>
    <footer>
      <button class="primary" on.click={session.retry()}>"Retry this class"</button>
      <button
        on.click={
          session.change_setup()
          Window.focus("settings")
        }
      >
        "Change set-up"
      </button>
      <button on.click={session.new_class()}>"New class"</button>
      <button on.click={@is_register_open = true}>"Every student"</button>
    </footer>
    if @is_register_open {
      <Register lecture={@lecture} on.close={@is_register_open = false}/>
    }
  </section>
}

table verdict(stranded: Int) -> Text {
  0    => "Nobody was left stranded"
  1    => "1 student was left stranded"
  else => "{stranded} students were left stranded"
}

// Stranding nobody earns the color of success only if nobody was cut short either.
fn worst(tally: Tally) -> Standing {
  [Standing.stranded, Standing.working].first_where(standing => tally.of(standing) > 0)
    else :finished
}

fn timing(tally: Tally, lecture_ends: Int) -> Text {
  figures = "Of the class, {tally.of(:finished)} finished, "
    + "{tally.of(:catching_up).with_noun("is", "are")} catching up, "
    + "{tally.of(:working)} had to stop early, and {tally.of(:offline)} dropped out."
  if tally.at == lecture_ends {
    return "The lecture ended with no time to discuss. {figures}"
  }

  "You called everyone back with {words.clock(lecture_ends - tally.at)} left to discuss. {figures}"
}

view Comparison(tally: Tally) {
  live alone = review.left_alone(session.rehearsal.lecture.script, tally.at)
  live autopilot = review.on_autopilot(session.rehearsal.lecture.script, tally.at)

  <h3>"The same class at {words.clock(tally.at)}"</h3>
  <ul class="comparison">
    <Bar title="With you" tally={tally}/>
    <Bar title="Left alone" tally={@alone}/>
    <Bar title="All advice taken at once" tally={@autopilot}/>
    if session.last_try is some(last) {
      <Bar title="Your last try, at {words.clock(last.ending.at)}" tally={last.ending}/>
    }
  </ul>
  if session.last_try is some(last) {
    <p class="differences">{words.differences(last.setup, session.setup)}</p>
  }
}

view Bar(title: Str, tally: Tally) {
  <li>
    <span class="title">{title}</span>
    <small>
      "{tally.of(:stranded)} stranded · "
      if tally.of(:catching_up) > 0 { "{tally.of(:catching_up)} catching up · " }
      "{tally.of(:finished)} finished"
    </small>
    <div class="stack-bar">
      for standing in Standing.all {
        <span class="is-{standing.name}" style.flex-grow={tally.of(standing)}></span>
      }
    </div>
  </li>
}

view Effort(effort: review.Effort) {
  <dl class="effort">
    <div><dt>"Moves"</dt><dd>"{effort.moves}"</dd></div>
    <div><dt>"Mergers"</dt><dd>"{effort.mergers}"</dd></div>
    <div><dt>"Break-ups"</dt><dd>"{effort.break_ups}"</dd></div>
    <div><dt>"Visits"</dt><dd>"{effort.visits}"</dd></div>
    <div tabindex="0" data-tip="Added up over every student, including those who were rescued">
      <dt>"Time stranded"</dt>
      <dd>"{(effort.seconds_stranded + 30) / 60} min"</dd>
    </div>
  </dl>
}

view Group(group: StrandedGroup, lecture: Lecture) {
  <li>
    <strong>
      if group.place is :room(room) {
        since = lecture.troubles[room].broken_since else panic("only a broken room strands anyone")
        "{words.room_name(room)}: {words.lacking(lecture.roster.terms, lecture.roster.missing_parts(room))}, "
        "stalled since {words.clock(since)}"
      } else {
        "In the lobby"
      }
    </strong>
    <p>{group.students.map(id => words.name(id)).join(", ")}</p>
  </li>
}
