// The dialog that explains the game.
import widgets/dialog
import widgets/shortcuts
import ./keys
import ./rules/bale { tipping_limit }
import ./rules/fences { repair_fee }
import ./rules/report { dry_price, soggy_price }
import ./words { money, percent }

pub view Help(on.close) {
  <dialog.Dialog class="help light" aria-label="How to play" on.close={on.close()}>
    <header><h2>"How to play"</h2><button on.click={on.close()}>"Close"</button></header>
    <div class="columns">
      <div class="stack">
        <p>"The farmer would rather roll the hay home than fetch the tractor."</p>
        <p>
          <b>"One push each. "</b>
          "Drag on the map to turn a bale. A longer arrow is a harder push, and the dots show how "
          "the roll will begin. Click another bale to send that one first."
        </p>
        <p>
          <b>"Read the contours. "</b>
          "Pale ground is high, green is low, and close lines are steep. A side slope bends a "
          "bale's path downhill, and one over {percent(tipping_limit)} tips it onto its end."
        </p>
        <p>
          <b>"Use what's there. "</b>
          "A bale swings toward whichever end meets mud or a molehill. Any bale that's still in "
          "the field is a bumper for the next."
        </p>
        <p>
          <b>"Take it back. "</b>
          "Take back undoes your latest push, and then the one before. It's free, it works in the "
          "evening too, and every bale keeps its aim."
        </p>
        <p>
          <b>"Compare your tries. "</b>
          "The chosen bale's last three pushes are listed, and drawn on the map while you aim. A is "
          "the newest and boldest, B is dashed and C is dotted. Choose one to take up its aim."
        </p>
        <p>
          <b>"Settle up at dusk. "</b>
          "A bale in the barn earns {money(dry_price)}, or {money(soggy_price)} if it has touched "
          "a pond. A section of fence costs {money(repair_fee)}, and after that the gap is free."
        </p>
      </div>
      <shortcuts.Sheet class="wide-only" commands={keys.commands}/>
    </div>
  </dialog.Dialog>
}
