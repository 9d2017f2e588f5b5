import icons { Icon }

pub view Stars(count: Int) {
  <span class="stars" role="img" aria-label="{count} of 3 stars">
    for n in 1..=3 {
      <span class.earned={n <= count}><Icon name={icons.star}/></span>
    }
  </span>
}
