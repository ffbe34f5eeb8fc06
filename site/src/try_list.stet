// The chosen bale's last tries, any of which can be taken up as its aim.
import ./aiming
import ./game
import ./paint/guides { Mark }
import ./words

pub view TryList() {
  <div class="tries" role="group" aria-label="Tries">
    <h3>"Bale {game.chosen + 1}'s last tries"</h3>
    if game.chosen_tries.is_empty() {
      <p class="muted">"None yet. Push it, take it back, and compare."</p>
    }
    for age, attempt in game.chosen_tries key attempt.aim {
      <button
        class="plain try"
        disabled={not game.is_aiming}
        on.click={aiming.set_aim(attempt.aim)}
      >
        <Swatch mark={Mark.all[age]}/>
        <b>"{attempt.aim.bearing}° at {attempt.aim.strength}% "</b>
        <span>{words.outcome(attempt)}</span>
      </button>
    }
  </div>
}

// A piece of a try's path and its letter, as they are on the map.
pub view Swatch(mark: Mark) {
  <svg viewBox="0 -1.2 5.4 2.4" role="img" aria-label="Path {mark.letter}">
    <path d="M 0.2 0 h 3" stroke-width={mark.width} stroke-dasharray="{mark.dash} {mark.gap}"/>
    <circle cx="4.2" r="1.05"/>
    <text x="4.2" y="0.55">{mark.letter}</text>
  </svg>
}
