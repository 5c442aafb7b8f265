import ./rules/wheel { Color }

// A small cell to put in a line of text. With no color, it shows a question mark.
pub view Swatch(color: Color?) {
  if color is some(known) {
    <span class="swatch color-{known}">"{known}"</span>
  } else {
    <span class="swatch blank">"?"</span>
  }
}

pub view Equation(left: Color?, right: Color?, total: Color?) {
  <span class="equation">
    <Swatch color={left}/>" + "<Swatch color={right}/>" = "<Swatch color={total}/>
  </span>
}
