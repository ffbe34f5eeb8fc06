// The panel beside the map, in which a bale is chosen, aimed and pushed.
import ./clock
import ./evening
import ./game
import ./gauge { LeanGauge }
import ./news
import ./rules/aim { Aim, strongest, weakest }
import ./tentative_aims
import ./try_list { TryList }
import ./words

pub view Controls() {
  <aside aria-label="Controls">
    <BaleList/>
    <Sliders/>
    <div class="go">
      if game.is_evening {
        <button class="primary report" on.click={evening.open()}>"Read the report"</button>
      } else {
        <PushButton/>
      }
      <button disabled={not game.can_take_back} on.click={game.take_back()}>"Take back"</button>
      <button class="mend" disabled={not game.can_mend} on.click={game.mend_fences()}>
        "Mend fences"
      </button>
    </div>
    <News/>
    <TryList/>
    <LeanGauge/>
    <Tally/>
  </aside>
}

view BaleList() {
  <div class="bales" role="group" aria-label="Bales">
    for index, bale in game.today.bales key index {
      <button
        class="plain bale fate-{bale.fate.name}"
        aria-pressed={index == game.chosen and not game.is_evening}
        disabled={not game.is_aiming or bale.fate != :waiting}
        on.click={game.choose(index)}
      >
        <b>"Bale {index + 1} "</b>
        <span>{words.fate_label(bale.fate, game.today.is_soggy(index))}</span>
      </button>
    }
  </div>
}

// The browser cancels a finger's pointer when it takes it over to scroll.
view Sliders() {
  live bearing = game.chosen_aim.bearing
  live strength = game.chosen_aim.strength

  <label>
    <span class="setting">"Bearing " <b>"{@bearing}° {words.compass_point(@bearing)}"</b></span>
    <input
      type="range"
      aria-label="Bearing"
      min="0"
      max="359"
      disabled={not game.is_aiming}
      value={@bearing}
      on.input={tentative_aims.set(Aim(value, @strength))}
      on.pointercancel={tentative_aims.call_off()}
    />
  </label>
  <label>
    <span class="setting">"Strength " <b>"{@strength}%"</b></span>
    <input
      type="range"
      aria-label="Strength"
      min={weakest}
      max={strongest}
      disabled={not game.is_aiming}
      value={@strength}
      on.input={tentative_aims.set(Aim(@bearing, value))}
      on.pointercancel={tentative_aims.call_off()}
    />
  </label>
}

// Hurrying has a button of its own, so that a late click can't push the next bale by accident.
view PushButton() {
  <button class="primary" disabled={not game.is_aiming} on.click={game.push()}>"Push!"</button>
  <button disabled={not game.is_rolling or clock.is_hurried} on.click={clock.hurry()}>
    "Hurry"
  </button>
}

view News() {
  <p class="news" role="status">{news.text(game.today, game.chosen)}</p>
}

view Tally() {
  <dl class="tally">
    <div><dt>"Hay"</dt><dd>"{game.tally.delivered()}/{game.tally.bales}"</dd></div>
    <div><dt>"Fences"</dt><dd>{game.tally.sections_charged}</dd></div>
    <div><dt>"Ponds"</dt><dd>{game.tally.ponds_visited.size}</dd></div>
    <div><dt>"Takings"</dt><dd>{words.money(game.tally.takings())}</dd></div>
  </dl>
}
