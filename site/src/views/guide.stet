// The field guide, which has the rules, the keys and a choice of snow patch.
import widgets/dialog
import widgets/shortcuts
import ../commands
import ../game
import ../rules/journal { PatchNumber }
import ../rules/museum
import ../rules/schedule { GameKind }
import ../rules/season
import ../rules/thaw

pub view Guide(on.close) {
  <dialog.Dialog class="guide" aria-label="Field guide" on.close={on.close()}>
    <header>
      <h2>"Field guide"</h2>
      <button type="button" on.click={on.close()}>"Close"</button>
    </header>
    <div class="pages">
      <Rules/>
      <div class="keys">
        <shortcuts.Sheet commands={commands.anytime}/>
        <small>
          "The arrows move what you've picked up. Enter puts it down, Backspace sends it to camp, and Escape leaves it be."
        </small>
      </div>
    </div>
    <PatchChooser on.begin={on.close()}/>
  </dialog.Dialog>
}

view Rules() {
  <div class="rules">
    <p>
      "Five people each lost three things on this mountain. A week gives you fourteen shifts to bring them down."
    </p>
    <p>
      <b>"Sun and water "</b>
      "harm only the parts that are out of the ice. Wool goes fastest, then hide, wood and iron. A find is lost when any part reaches 0%."
    </p>
    <p>
      <b>"Diggers "</b>
      "each clear {thaw.digging_depth} cm a shift, and their pits draw water in. A find can be lifted once all of it is free."
    </p>
    <p>
      <b>"Blankets "</b>
      "keep off the sun. The ice under one survives as a pedestal and turns the streams aside, perhaps onto something else. A strong stream carries off whatever is loose."
    </p>
    <p>
      <b>"To move a piece, "</b>
      "drag it onto the slope from its button, or from where it lies. Or press its button, and then a place on the slope. To send it to camp, drag it from the slope to outside the picture, or press its button and then “Back to camp”."
    </p>
    <p>
      <b>"Your hours "</b>
      "go on photographs and lifts, at one each. Moving the blankets and diggers is free."
    </p>
    <p>
      <b>"A wide shot "</b>
      "takes {season.wide_shot_hours} hours, and photographs every find that's partly or wholly out of the ice and has no photograph yet, unless it has washed out of place. It needs at least two of them, and counts in the museum as a close photograph does."
    </p>
    <p>
      <b>"The museum "</b>
      "scores each find by its worst part. It adds {museum.points_per_link} for each pair of one person's things that you photographed in their original places, and saved."
    </p>
    <p>
      <b>"An expedition "</b>
      "is three summers on one patch, each of six shifts. After the first two the diggers go home, and only your blankets face a hot late summer. A storm ends each Wednesday afternoon and each late summer, and takes whatever lies loose. What you keep frozen waits for next summer, until the third one ends."
    </p>
  </div>
}

view PatchChooser(on.begin) {
  var number: PatchNumber? = game.log.patch

  action begin(kind: GameKind) {
    skip if running

    chosen = @number else return
    if not game.log.moves.is_empty() {
      is_sure =
        await game.ask("Give up this {game.log.kind.name}?", "Give it up", is_destructive: true)
      if not is_sure { return }
    }

    if game.begin(chosen, kind) { await on.begin() }
  }

  <form on.submit={begin(:week)}>
    <label>"Snow patch, from 1 to 9999"<input inputmode="numeric" value={edit @number}/></label>
    <button disabled={@number is none}>"Start a new week"</button>
    <button type="button" disabled={@number is none} on.click={begin(:expedition)}>
      "Start an expedition"
    </button>
  </form>
}
