pub view Rating(stars: Int) {
  <svg class="rating" viewBox="0 0 78 26" role="img" aria-label="{stars} of 3 stars">
    for at in 0..3 {
      <path
        class.earned={at < stars}
        d="M{13 + at * 26} 2l3.5 7 7.5 1.2-5.4 5.4 1.2 7.6-6.8-3.5-6.8 3.5 1.2-7.6-5.4-5.4 7.5-1.2z"
      />
    }
  </svg>
}
