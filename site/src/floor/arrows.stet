// An arrow across the floor for each proposal, so that it can be judged at a glance.
import ../rules/planner { Proposal }
import ../rules/repairs { Repair }
import ../rules/scene { Scene }
import ./layout { Layout, Point }

var spotlit: Repair? = none

pub fn spotlight(take repair: Repair?) { @spotlit = repair }

pub view Arrows(proposals: List<Proposal>, scene: Scene, layout: Layout) {
  // Unless the instructor is pointing at another, the first in the list stands out.
  live leading = if proposals.any(it => it.repair == @spotlit) {
    @spotlit
  } else {
    proposals.first()?.repair
  }

  for proposal in proposals {
    (from, to) = ends(proposal.repair, scene, layout)
    <g class="arrow" class.leading={proposal.repair == @leading}>
      <path d={curve(from, to)}/>
      <circle
        class="from"
        cx={from.x}
        cy={from.y}
        r={if proposal.purpose == :merges { 4 } else { 12 }}
      />
      <circle class="to" cx={to.x} cy={to.y} r="4"/>
    </g>
  }
}

// A move ends at the seat that one more holder of the student's part would take.
fn ends(repair: Repair, scene: Scene, layout: Layout) -> (Point, Point) {
  match repair {
    :move(id, to) =>
      (layout.position(scene, id), layout.seat(scene, to, scene.rooms[to].members + [id], id))
    :merge(from, into) => (layout.table_of(from), layout.table_of(into))
  }
}

// The curve bows upward, so that it doesn't run along a row of students.
fn curve(from: Point, to: Point) -> Text {
  rise = 24.0 + (to.x - from.x).abs() / 12.0
  "M{from.x} {from.y}Q{(from.x + to.x) / 2.0} {(from.y + to.y) / 2.0 - rise} {to.x} {to.y}"
}
