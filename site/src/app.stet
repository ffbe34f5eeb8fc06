// The Runaway Hay Bale, a game in which round bales are rolled over a contour map to the barn.
import icons { Icon }
import ./controls { Controls }
import ./evening { EveningReport }
import ./game
import ./map { FieldMap }
import ./rules/farm

view Page() {
  <main class="light">
    <header>
      <h1>"The Runaway Hay Bale"</h1>
      <button class="ghost" on.click={game.start_over()}>
        <Icon name={icons.rotate_ccw}/><span>"Start over"</span>
      </button>
    </header>
    <div class="advice"><h2>{game.place.title}</h2><p>{farm.advice(game.place)}</p></div>
    <FieldMap/>
    <Controls/>
    <EveningReport/>
  </main>
}
