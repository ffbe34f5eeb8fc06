// The key to the map.
import ./paint/guides { Mark }
import ./try_list { Swatch }

pub view Legend() {
  <ul class="legend" aria-label="Key to the map">
    <li><i class="altitude"></i>"Low to high"</li>
    <li><i class="contour"></i>"Contours, every 25 cm"</li>
    <li><i class="steep"></i>"Steep enough to tip"</li>
    <li><i class="mud"></i>"Mud"</li>
    <li><i class="molehill"></i>"Molehill"</li>
    <li><MendedFence/>"Mended fence"</li>
    <li><i class="forecast"></i>"Start of the roll"</li>
    <li>
      for mark in Mark.all { <Swatch mark={mark}/> }
      "Last tries, newest first"
    </li>
  </ul>
}

// This is drawn in meters, as it is on the map.
view MendedFence() {
  <svg class="mended" viewBox="-0.4 -1 4.8 2" aria-hidden="true">
    <path d="M 0 0 h 4" stroke-width="0.46"/>
    <path d="M 0 0 h 4" stroke="#fbf3df" stroke-width="0.26"/>
    <path d="M 0 0 h 0 M 4 0 h 0" stroke-width="0.72"/>
    <path d="M 1.48 -0.7 v 1.4 M 2.52 -0.7 v 1.4" stroke-width="0.46"/>
    <path d="M 1.48 -0.7 v 1.4 M 2.52 -0.7 v 1.4" stroke="#e9b45a" stroke-width="0.18"/>
  </svg>
}
