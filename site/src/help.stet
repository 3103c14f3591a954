// The rules, in a dialog.
import widgets/dialog
import widgets/shortcuts

import ./cards { longest_ring, shortest_ring }
import ./chords { clash_cost }
import ./game { turn_count }
import ./keys
import ./shapes { Shapes }

var is_open = false

pub fn open() { @is_open = true }

pub view Help() {
  if @is_open {
    <dialog.Dialog class="help" aria-label="The rules" on.close={@is_open = false}>
      <header>
        <h2>"How to play"</h2>
        <button on.click={@is_open = false}>"Close"</button>
      </header>
      <Rules/>
      <h3>"The shapes, which count whichever way they’re turned"</h3>
      <Shapes/>
      <div class="wide-only">
        <h3>"Keys"</h3>
        <shortcuts.Sheet class="keys" commands={keys.commands}/>
      </div>
    </dialog.Dialog>
  }
}

view Rules() {
  <ol>
    <li>
      <b>"Play a note. "</b>
      "Press a card to hear it and see its shape, and press it again to drop it in the cistern."
    </li>
    <li>
      <b>"It lingers. "</b>
      "A note counts for the turns printed on it, from {longest_ring} for the lowest to "
      "{shortest_ring} for the highest. That includes the turn it’s played on, and both players’ "
      "turns. The dial counts it down."
    </li>
    <li>
      <b>"Finish a shape. "</b>
      "You score the best chord that your note makes with those that are ringing, whoever played "
      "them. It scores once, there and then. A pitch that’s already lit can be played again."
    </li>
    <li>
      <b>"Mind the neighbors. "</b>
      "Each lit pitch next to yours on the dial costs {clash_cost} points."
    </li>
    <li>
      <b>"Draft. "</b>
      "Take one of three face-up cards. A dashed number is what it would score with the notes that "
      "will last until your next turn."
    </li>
    <li>
      <b>"Listen. "</b>
      "After {turn_count} turns the higher score wins, and the match plays back as a piece of music. "
      "Both hands are face up all along, so watch what your note leaves open."
    </li>
  </ol>
}
