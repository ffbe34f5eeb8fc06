// The chosen bale's last tries, any of which can be taken up as its aim.
import ./game
import ./words

pub view TryList() {
  <div class="tries" role="group" aria-label="Tries">
    <h3>"Bale {game.chosen + 1}'s last tries"</h3>
    if game.chosen_tries.is_empty() {
      <p class="muted">"None yet. Push it, take it back, and compare."</p>
    }
    for attempt in game.chosen_tries key attempt.aim {
      <button class="plain try" disabled={not game.is_aiming} on.click={game.set_aim(attempt.aim)}>
        <b>"{attempt.aim.bearing}° at {attempt.aim.strength}% "</b>
        <span>{words.outcome(attempt)}</span>
      </button>
    }
  </div>
}
