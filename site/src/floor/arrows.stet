// An arrow across the floor for one proposal, so that it can be judged at a glance.
import ../rules/planner { Proposal }
import ../rules/repairs { Repair }
import ../rules/scene { Scene }
import ./layout { Layout, Point }

var pointed_at: Repair? = none
var focused: Repair? = none

pub fn point_at(take repair: Repair?) { @pointed_at = repair }

// The keyboard takes over from a pointer that's resting on another card.
pub fn focus_on(take repair: Repair?) {
  if repair is not none { @pointed_at = none }
  @focused = repair
}

pub view Arrow(proposals: List<Proposal>, scene: Scene, layout: Layout) {
  // A card that goes isn't told that it was left, and the same repair may be proposed again.
  task forget_cards_that_went {
    restart on proposals

    if not proposals.any(it => it.repair == @pointed_at) { @pointed_at = none }
    if not proposals.any(it => it.repair == @focused) { @focused = none }
  }

  live chosen = proposals.first_where(it => it.repair == @pointed_at)
    else proposals.first_where(it => it.repair == @focused)
    else proposals.first()

  if @chosen is some(proposal) {
    (from, to) = ends(proposal.repair, scene, layout)
    <g class="arrow">
      <path d={curve(from, to)}/>
      <circle
        class="from"
        cx={from.x}
        cy={from.y}
        r={if proposal.purpose == :merges { 4 } else { 12 }}
      />
      <circle class="to" cx={to.x} cy={to.y} r="4"/>
    </g>
  }
}

// A move ends at the seat that one more holder of the student's part would take.
fn ends(repair: Repair, scene: Scene, layout: Layout) -> (Point, Point) {
  match repair {
    :move(id, :room(to)) =>
      (layout.position(scene, id), layout.seat(scene, to, scene.rooms[to].members + [id], id))
    :move(_, _) => panic("the console never proposes the lobby")
    :merge(from, into) => (layout.table_of(from), layout.table_of(into))
  }
}

// The curve bows upward, so that it doesn't run along a row of students.
fn curve(from: Point, to: Point) -> Text {
  rise = 24.0 + (to.x - from.x).abs() / 12.0
  "M{from.x} {from.y}Q{(from.x + to.x) / 2.0} {(from.y + to.y) / 2.0 - rise} {to.x} {to.y}"
}
