// What the panel shows before the rooms open: the idea, and a choice of class.
import ../rules/script { Scenario }
import ../session

pub view Setup() {
  <form class="setup" on.submit={session.start()}>
    <h2>"200 students. 40 rooms. What could go wrong?"</h2>
    <p>
      "Each student holds one of four pieces of evidence about an outbreak, and a room needs all "
      "four to trace it. As students drop out, approve repairs, send your three assistants, and "
      "choose when to call everyone back."
    </p>
    <fieldset>
      <legend>"Pick a day to rehearse"</legend>
      for scenario in Scenario.all {
        <label class="scenario">
          <input
            type="radio"
            name="scenario"
            aria-label={scenario.title}
            checked={scenario == session.scenario}
            on.change={session.choose(scenario)}
          />
          <span><strong>{scenario.title}</strong><small>{scenario.summary}</small></span>
        </label>
      }
    </fieldset>
    <button class="primary">"Open the rooms"</button>
  </form>
}
