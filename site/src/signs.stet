// The account's three kinds of cell each have a shape and a stroke of their own, so nobody has to
// tell them apart by hue.
import ./rules/account { Kind }

// This is drawn round the origin, inside an SVG.
pub view Sign(kind: Kind) {
  <g class="sign {kind.name}">
    match kind {
      :well_bought => { <circle r="9"/><path d="M-4.5 0l3 3.5l6 -7"/> }
      :needless => {
        <rect x="-8" y="-8" width="16" height="16" rx="2"/><path d="M-4 -4l8 8m0 -8l-8 8"/>
      }
      :missed => {
        <polygon points="0,-11 11,0 0,11 -11,0"/><path d="M-4.5 0h9M0 -4.5v9"/>
      }
    }
  </g>
}

pub view SignIcon(kind: Kind) {
  <svg viewBox="-12 -12 24 24" aria-hidden="true"><Sign kind={kind}/></svg>
}
