import ../rules/inquiry { Stars }

pub view StarRow(stars: Stars) {
  <span class="stars" role="img" aria-label="{stars} of 3 stars">
    for star in 0..3 {
      <span class.earned={star < stars}>
        if star < stars { "★" } else { "☆" }
      </span>
    }
  </span>
}
