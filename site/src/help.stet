// The instructions, behind a button.
import icons { Icon }
import widgets/dialog
import widgets/shortcuts
import ./commands

pub view Help() {
  var is_open = false

  <button class="ghost" on.click={@is_open = true}>
    <Icon name={icons.book_open}/>"How to play"
  </button>
  if @is_open {
    <dialog.Dialog class="help" aria-label="Instructions" on.close={@is_open = false}>
      <h2 tabindex="-1" autofocus>"How to play"</h2>
      <Steps/>
      <details>
        <summary>"Keys"</summary>
        <p>
          "Hold an arrow to drag the chosen handle, with Shift to go faster. Escape drops a drag."
        </p>
        <shortcuts.Sheet commands={commands.keyed}/>
      </details>
      <button class="primary" on.click={@is_open = false}>"Back to the board"</button>
    </dialog.Dialog>
  }
}

view Steps() {
  <ol>
    <li><b>"Slice. "</b>"Drag across the slab until there's one portion for each order."</li>
    <li>
      <b>"Weigh. "</b>
      "Drag the dark dots to move the junctions. Drag a cut to bow it, which moves weight between "
      "just the two portions beside it."
    </li>
    <li>
      <b>"Relax. "</b>
      "When every weight is within the margin, the cuts pull tight like soap film. They use up the "
      "margin but never pass it, and every portion keeps its neighbors. That length is your score."
    </li>
    <li>
      <b>"Rearrange. "</b>
      "The film can't choose better neighbors, but you can. Click a cut to flip or remove it, or "
      "drag a portion's name onto another to trade their orders."
    </li>
  </ol>
  <p>
    "New ticket lets you write your own. Once you've filled any ticket, Challenge a friend gives you "
    "a link to send."
  </p>
  <p class="muted">
    "The master's advice: end your cuts in the slab's dents, and give its lumps to the small orders."
  </p>
}
