// The Runaway Hay Bale, a game in which round bales are rolled over a contour map to the barn.
import icons { Icon }
import ./controls { Controls }
import ./evening { EveningReport }
import ./game
import ./map { FieldMap }
import ./picker { FieldPicker }
import ./rules/farm

var is_picking = false

view Page() {
  <main class="light">
    <header>
      <h1>"The Runaway Hay Bale"</h1>
      <button class="ghost" on.click={game.start_over()}>
        <Icon name={icons.rotate_ccw}/><span>"Start over"</span>
      </button>
      <button class="ghost" on.click={@is_picking = true}>
        <Icon name={icons.map}/><span>"Fields"</span>
      </button>
    </header>
    <div class="advice"><h2>{game.place.title}</h2><p>{farm.advice(game.place)}</p></div>
    <FieldMap/>
    <Controls/>
    <EveningReport/>
    if @is_picking { <FieldPicker on.close={@is_picking = false}/> }
  </main>
}
