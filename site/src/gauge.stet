// The chosen bale, seen from behind, leaning as the ground under it does.
import ./game
import ./rules/bale { side_slope, tipping_limit }
import ./words { percent, slope_reading }

pub view LeanGauge() {
  live slope = side_slope(game.today.field.ground, game.chosen_bale.motion)

  <div class="gauge">
    <svg viewBox="-30 -38 60 60" aria-hidden="true">
      <g transform="rotate({-@slope.atan().to_degrees()})">
        <rect x="-50" y="0" width="100" height="50" fill="#86a85c"/>
        <rect x="-14" y="-28" width="28" height="28" rx="3" fill="#f3c445" stroke="#5d3d0c"/>
        <path d="M -12 -21 h 9 M 1 -16 h 11 M -10 -11 h 12 M -1 -5 h 11" stroke="#b07a1a"/>
        <path d="M -7 -28 v 28 M 7 -28 v 28" stroke="#a8371f"/>
      </g>
    </svg>
    <div>
      <p>"Bale {game.chosen + 1}'s side slope " <b>"{slope_reading(@slope)}%"</b></p>
      <div class="bar" class.near={@slope.abs() > 0.7 * tipping_limit}>
        <div style.width="{min(@slope.abs() / tipping_limit, 1.0) * 100.0}%"></div>
      </div>
      <small class="muted">"Tips above {percent(tipping_limit)}"</small>
    </div>
  </div>
}
