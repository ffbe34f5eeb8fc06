// The Runaway Hay Bale, a game in which round bales are rolled over a contour map to the barn.
import icons { Icon }
import ./aiming
import ./controls { Controls }
import ./evening { EveningReport }
import ./game
import ./help { Help }
import ./kept_aims
import ./keys
import ./legend { Legend }
import ./map { FieldMap }
import ./picker { FieldPicker }
import ./records
import ./rules/farm
import ./sound { Speaker, WebAudio }
import ./strays
import ./tentative_aims

with Speaker = WebAudio {}

// Only aiming a bale or putting its aim back saves one. Coming to a field or loading never does.
claim never uses kept_aims.keep except [aiming.set_aim, aiming.put_back]

// Any other caller would turn a bale and leave its aim unsaved.
claim never uses game.turn except [aiming.set_aim, aiming.put_back]

var is_picking = false
var shows_help = false

fn watch_input() {
  keys.watch_buttons()
  tentative_aims.watch()
  strays.watch()
}

view Page() {
  <main class="light" on.keydown={keys.press(event)} on.mount={watch_input()}>
    <header>
      <h1>"The Runaway Hay Bale"</h1>
      <button class="ghost" on.click={game.start_over()}>
        <Icon name={icons.rotate_ccw}/><span>"Start over"</span>
      </button>
      <button class="ghost" on.click={@is_picking = true}>
        <Icon name={icons.map}/><span>"Fields"</span>
      </button>
      <button class="ghost" on.click={@shows_help = true}>
        <Icon name={icons.book_open}/><span>"Help"</span>
      </button>
      <button class="ghost" on.click={records.toggle_sound()}>
        <Icon name={if records.is_muted { icons.volume_x } else { icons.volume_2 }}/>
        <span>
          if records.is_muted { "Unmute" } else { "Mute" }
        </span>
      </button>
    </header>
    <div class="advice"><h2>{game.place.title}</h2><p>{farm.advice(game.place)}</p></div>
    <FieldMap/>
    <Controls/>
    <Legend/>
    <EveningReport/>
    if @is_picking { <FieldPicker on.close={@is_picking = false}/> }
    if @shows_help { <Help on.close={@shows_help = false}/> }
  </main>
}
