// How the whole class is doing: five figures, and a chart of them since the rooms opened.
import ../rules/lecture { Standing }
import ../rules/scene { Scene, Tally }

// `history` has a tally for each tick, and `scene` is the moment that's being looked at.
pub view Pulse(scene: Scene, history: List<Tally>) {
  live class_size = scene.students.size
  live lecture_seconds = scene.terms.lecture_seconds

  <section class="pulse" aria-label="The class">
    <dl>
      for standing in Standing.all {
        <div class="figure is-{standing.name}" tabindex="0" data-tip={standing.meaning}>
          <dt>{standing.label}</dt>
          <dd>"{scene.tally.of(standing)}"</dd>
        </div>
      }
    </dl>
    <svg
      class="chart"
      viewBox="0 0 {@lecture_seconds} {@class_size}"
      preserveAspectRatio="none"
      role="img"
      aria-label="Those five figures over the {@lecture_seconds / 60} minutes"
    >
      // Each band reaches down to the floor, and the lower ones are painted over it.
      for standing in Standing.all.reversed() {
        <polygon class="band is-{standing.name}" points={band(history, standing, @class_size)}/>
      }
      for second in 300..@lecture_seconds by 300 {
        <path class="grid" d="M{second} 0V{@class_size}"/>
      }
      <path class="now" d="M{scene.now} 0V{@class_size}"/>
    </svg>
  </section>
}

fn band(history: [Tally], top: Standing, class_size: Int) -> Text {
  edge = history.map(tally => {
    height = Standing.all[..Int(top) + 1].sum(standing => tally.of(standing))
    "{tally.at},{class_size - height}"
  })

  "0,{class_size} {edge.join(" ")} {history.last()?.at else 0},{class_size}"
}
