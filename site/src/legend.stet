// The key to the map.

pub view Legend() {
  <ul class="legend" aria-label="Key to the map">
    <li><i class="altitude"></i>"Low to high"</li>
    <li><i class="contour"></i>"Contours, every 25 cm"</li>
    <li><i class="steep"></i>"Steep enough to tip"</li>
    <li><i class="mud"></i>"Mud"</li>
    <li><i class="molehill"></i>"Molehill"</li>
    <li><i class="forecast"></i>"Start of the roll"</li>
    <li><i class="earlier"></i>"Last try"</li>
  </ul>
}
