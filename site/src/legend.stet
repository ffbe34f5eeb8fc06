// The key to the map.
import ./paint/guides { Mark }
import ./try_list { Swatch }

pub view Legend() {
  <ul class="legend" aria-label="Key to the map">
    <li><i class="altitude"></i>"Low to high"</li>
    <li><i class="contour"></i>"Contours, every 25 cm"</li>
    <li><i class="steep"></i>"Steep enough to tip"</li>
    <li><i class="mud"></i>"Mud"</li>
    <li><i class="molehill"></i>"Molehill"</li>
    <li><i class="forecast"></i>"Start of the roll"</li>
    <li>
      for mark in Mark.all { <Swatch mark={mark}/> }
      "Last tries, newest first"
    </li>
  </ul>
}
