import icons { Icon }
import ./rules/score { Stars }

pub view StarRow(stars: Stars) {
  <span class="stars" role="img" aria-label="{stars} of 3 stars">
    for star in 1..=3 {
      <span class.earned={star <= stars}><Icon name={icons.star}/></span>
    }
  </span>
}

// Words go beside it, so it has none of its own.
pub view Crown(is_lit: Bool = true) {
  <span class="crown" class.lit={is_lit} aria-hidden="true"><Icon name={icons.crown}/></span>
}
