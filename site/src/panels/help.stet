import widgets/dialog
import widgets/shortcuts
import ../commands { commands }
import ../rules/staff { visit_seconds }
import ../session
import ../words

pub view Help() {
  live terms = session.scene.terms

  <dialog.Dialog class="help" aria-label="How it works" on.close={session.show_help(false)}>
    <header class="dialog-heading">
      <h2>"How it works"</h2>
      <button class="ghost" on.click={session.show_help(false)}>"Close"</button>
    </header>
    <p>
      <strong>"Every room needs every part."</strong>
      " Those are {words.series(@terms.parts.map(part => part.name), "and")}. A typical room finishes "
      "in {words.clock(@terms.exercise_seconds)} if nothing holds it up, and the lecture ends at "
      "{words.clock(@terms.lecture_seconds)}."
    </p>
    <p class="is-broken">
      <strong>"A red room can't finish."</strong>
      " It has lost its last holder of a part. Moving in a spare costs the room they leave a tenth "
      "of its progress, unless that room has finished. Merged rooms go on from where the slower one "
      "had got. A room seats {@terms.seats}."
    </p>
    <p class="is-stuck">
      <strong>"An amber room is stuck."</strong>
      " A raised hand slows it to a fifth of its pace, and a part whose holders are all silent to "
      "two fifths. You have {words.assistants(@terms.assistants)}, "
      if @terms.assistants == 0 {
        "so it has to sort itself out."
      } else {
        "and a visit takes {visit_seconds} seconds to get it going."
      }
    </p>
    <p class="is-working">
      <strong>"You can make your own repairs."</strong>
      " Drag a student, or open a room. Nobody can take away a room's only holder of a part that it "
      "needs. Or just wait, since a student who returns rejoins their group if it has a free seat, "
      "even after a merger."
    </p>
    <p class="is-working">
      <strong>"You can send a spare to the lobby."</strong>
      " That frees a seat in a full room. Drag them there, or open their room and pick the last choice "
      "under “Move to…”. It costs what any move does, and ends a raised hand or a silence. The console "
      "never proposes this."
    </p>
    <p class="is-broken">
      <strong>"You can break up a red room."</strong>
      " Open it to see where its students would go. Each joins another red room that lacks their part "
      "and has a free seat, starting with the one that lacks the fewest, or else waits in the lobby. "
      "The room closes for good, and its absent students return to the lobby. The console never "
      "proposes this, and the last open room can't be broken up."
    </p>
    <p class="is-catching_up">
      <strong>"A latecomer is catching up."</strong>
      " Only those who are in a room as it finishes count as finished. Anyone else who joins it later "
      "isn't stranded, and can still finish if you lend them to another room. A finished room takes "
      "students from the lobby, but not from other rooms."
    </p>
    <p class="is-finished">
      <strong>"Don't leave it too late."</strong>
      " Whatever time is left when you call everyone back is your time to discuss the answer."
    </p>
    <shortcuts.Sheet commands={commands.filter(it => it.id != :send or @terms.assistants > 0)}/>
  </dialog.Dialog>
}
