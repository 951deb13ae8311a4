// What the figures share.

// The engraver's shadings and arrowhead. Ids are shared by the whole page, so this is drawn once.
pub view Patterns() {
  <svg class="patterns" aria-hidden="true">
    <defs>
      <pattern
        id="shade"
        width="5"
        height="5"
        patternUnits="userSpaceOnUse"
        patternTransform="rotate(-45)"
      >
        <path class="faint" d="M 1 0 V 5"/>
      </pattern>
      <pattern
        id="hatch"
        width="3"
        height="3"
        patternUnits="userSpaceOnUse"
        patternTransform="rotate(45)"
      >
        <path class="thin" d="M 1 0 V 3"/>
      </pattern>
      <pattern id="knurl" width="4" height="4" patternUnits="userSpaceOnUse">
        <path class="thin" d="M 0 0 L 4 4 M 4 0 L 0 4"/>
      </pattern>
      <marker
        id="arrow"
        viewBox="0 0 10 6"
        refX="10"
        refY="3"
        markerWidth="10"
        markerHeight="6"
        markerUnits="userSpaceOnUse"
        orient="auto-start-reverse"
      >
        <path class="solid red" d="M 0 0 L 10 3 L 0 6 Z"/>
      </marker>
    </defs>
  </svg>
}

// A generous guess at the width of a letter, in a figure's units.
const letter_width = 7.0

// Words that are centered on `x`, unless that would put them off a figure that's `width` wide.
pub view Label(words: Str, x: F64, y: F64, width: F64, ...text) {
  half = F64(words.char_count()) * letter_width / 2.0

  <text x={max(half, min(x, width - half))} y={y} text-anchor="middle" ...>{words}</text>
}
