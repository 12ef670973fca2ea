// What the panel shows before the rooms open: the idea, a choice of day, and the set-up.
import ../rules/parts { standard_parts }
import ../rules/script { Scenario, blackout_time }
import ../rules/setup { Settings }
import ../rules/terms { Terms }
import ../session
import ../words
import ./settings { SettingsFields, label_of }

pub view Setup() {
  live setup = session.setup

  <form class="setup" on.submit={session.start()}>
    <h2>
      <span>
        if session.can_open {
          "{@setup.students} students. {@setup.room_count().with_noun("room", "rooms")}. "
        } else {
          "Your own exercise. "
        }
      </span>
      "What could go wrong?"
    </h2>
    if session.was_save_unreadable {
      <p class="notice unreadable">
        "Your saved set-up couldn't be used, so the standard one took its place."
      </p>
    }
    <p class="idea">{idea(session.scene.terms)}</p>
    <fieldset>
      <legend>"Pick a day to rehearse"</legend>
      for scenario in Scenario.all {
        <label class="scenario">
          <input
            type="radio"
            name="scenario"
            aria-label={scenario.title}
            checked={scenario == session.scenario}
            on.change={session.choose(scenario)}
          />
          <span>
            <strong>{scenario.title}</strong>
            <small>{summary(scenario, session.form.lecture_minutes())}</small>
          </span>
        </label>
      }
    </fieldset>
    if session.scenario == :walk_through {
      <p id="settings" class="notice" tabindex="-1">
        "The walk-through always uses the standard set-up. Yours is kept for the other days."
      </p>
    } else {
      <SettingsFields form={session.form} on.revise={session.revise(value)}/>
    }
    <footer>
      <p class="rooms" class.refused={not session.can_open} role="status">
        if session.can_open { {rooms(@setup)} } else { {what_to_mend()} }
      </p>
      <button class="primary" disabled={not session.can_open}>"Open the rooms"</button>
    </footer>
  </form>
}

fn idea(terms: Terms) -> Text {
  task = if session.scenario == :walk_through or session.form.names() == standard_parts {
    "four pieces of evidence about an outbreak, and a room needs all four to trace it"
  } else {
    "the parts that make up your exercise, and a room needs every part to finish it"
  }

  sending = if terms.assistants == 0 {
    ""
  } else {
    ", send your {words.assistants(terms.assistants)},"
  }

  "Each student holds one of {task}. As students drop out, approve repairs{sending} and choose "
    + "when to call everyone back."
}

fn summary(scenario: Scenario, lecture_minutes: Int?) -> Text {
  match scenario {
    :walk_through => "A few mishaps, with tips for a first try."
    :ordinary => "A trickle of dropouts and questions."
    :flaky => "Students come and go all session, and the spares run out."
    :blackout => {
      time = lecture_minutes.map(minutes => "at {words.clock(blackout_time(minutes))}")
      "A third of the class goes dark {time else "a fifth of the way in"}. Only some come back."
    }
  }
}

fn rooms(setup: Settings) -> Text {
  (count, largest) = (setup.room_count(), setup.room_size(0))
  larger = List.filled_by(count, room => setup.room_size(room)).count(size => size == largest)
  if larger == count {
    return "That makes {count.with_noun("room", "rooms")} of {largest} students."
  }

  "That makes {count} rooms: {larger} of {largest} students, and {count - larger} of {largest - 1}."
}

// The field may have scrolled out of sight.
fn what_to_mend() -> Text {
  refused = session.form.fields().filter(field => session.form.problem(field) is not none)
  "To open the rooms, mend {words.series(refused.map(field => label_of(field)), "and")}."
}
