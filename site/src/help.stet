// The dialog that explains the game.
import widgets/dialog
import widgets/shortcuts
import ./keys
import ./rules/bale { tipping_limit }
import ./rules/day { mending_room }
import ./rules/fences { repair_fee }
import ./rules/report { dry_price, soggy_price }
import ./words { money, percent }

pub view Help(on.close) {
  <dialog.Dialog class="help light" aria-label="How to play" on.close={on.close()}>
    <header><h2>"How to play"</h2><button on.click={on.close()}>"Close"</button></header>
    <div class="columns">
      <div class="stack">
        <p>"The farmer would rather roll the hay home than fetch the tractor."</p>
        <p>
          <b>"One push each. "</b>
          "Drag on the map to turn a bale. A longer arrow is a harder push, and the dots show how "
          "the roll will begin. Click another bale to send that one first."
        </p>
        <p>
          <b>"Read the contours. "</b>
          "Pale ground is high, green is low, and close lines are steep. A side slope bends a "
          "bale's path downhill, and one over {percent(tipping_limit)} tips it onto its end."
        </p>
        <p>
          <b>"Use what's there. "</b>
          "A bale swings toward whichever end meets mud or a molehill. Any bale that's still in "
          "the field is a bumper for the next."
        </p>
        <p>
          <b>"Mend the fences. "</b>
          "While you aim, Mend fences puts up every flattened section that's more than "
          "{mending_room} m from the middle of each bale in the field. It's free, and refunds nothing. "
          "A mended section has two battens across it, and is as strong as it was in the morning."
        </p>
        <p>
          <b>"Take it back. "</b>
          "Take back undoes your latest push and any mending since, and then the push before. It's "
          "free, it works in the evening too, and every bale keeps its aim."
        </p>
        <p>
          <b>"Compare your tries. "</b>
          "The chosen bale's last three pushes are listed, and drawn on the map while you aim. A is "
          "the newest and boldest, B is dashed and C is dotted. Choose one to take up its aim."
        </p>
        <p>
          <b>"Settle up at dusk. "</b>
          "A bale in the barn earns {money(dry_price)}, or {money(soggy_price)} if it has touched "
          "a pond. A section of fence costs {money(repair_fee)} once, however often it's broken."
        </p>
      </div>
      <shortcuts.Sheet class="wide-only" commands={keys.commands}/>
    </div>
  </dialog.Dialog>
}
