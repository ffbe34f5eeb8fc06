import ./rules/report { Stars }

pub view StarRow(earned: Stars) {
  <span class="stars" role="img" aria-label="{earned} of 3 stars">
    for star in 1..=3 {
      <span class.earned={star <= earned}>
        if star <= earned { "★" } else { "☆" }
      </span>
    }
  </span>
}
