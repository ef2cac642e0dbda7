// The fryer, seen from above and in front.
import ./frying
import ./stage { Screen }

// It's drawn this high, and then scaled to its area.
const height = 76.0

pub view Fryer(screen: Screen) {
  area = screen.fryer()
  scale = area.height / height
  (width, oil) = (area.width / scale, screen.oil().width / scale)

  <g
    class="fryer"
    class.hot={frying.is_frying}
    transform="translate({area.center().x} {area.y}) scale({scale})"
    aria-hidden="true"
  >
    <linearGradient id="steel" x2="0" y2="1">
      <stop offset="0" stop-color="#e6e9ee"/>
      <stop offset="1" stop-color="#aab1bc"/>
    </linearGradient>
    <linearGradient id="oil" x2="0" y2="1">
      <stop offset="0" stop-color="#d98a12"/>
      <stop offset="0.3" stop-color="#f5b731"/>
      <stop offset="1" stop-color="#fbd262"/>
    </linearGradient>
    <pattern
      id="mesh"
      width="7"
      height="7"
      patternUnits="userSpaceOnUse"
      patternTransform="rotate(45)"
    >
      <path class="mesh" d="M0 3.5H7M3.5 0V7"/>
    </pattern>
    <Vat half={oil / 2.0}/>
    for side in [1, -1] {
      <g transform="scale({side} 1)"><Basket rim={oil / 2.0 - 6.0} end={width / 2.0}/></g>
    }
    <Controls/>
  </g>
}

// `half` is how far the oil reaches on each side of the middle.
view Vat(half: F64) {
  <path class="feet" d="M{20.0 - half} 72h22M{half - 20.0} 72h-22"/>
  <rect
    class="steel"
    x={-half - 7.0}
    y="44"
    width={2.0 * half + 14.0}
    height="28"
    rx="6"
    fill="url(#steel)"
  />
  <rect
    class="steel"
    x={-half - 10.0}
    y="0"
    width={2.0 * half + 20.0}
    height="52"
    rx="9"
    fill="#dfe3e9"
  />
  <rect class="steel" x={-half} y="4" width={2.0 * half} height="44" rx="6" fill="url(#oil)"/>
  for bubble in 0..(half / 12.0).to_int_clamped(0, 100) {
    <circle
      class="bubble"
      cx={(2.0 * half - 36.0) * (F64(bubble * 618 % 1000) / 1000.0 - 0.5)}
      cy={17.0 + 20.0 * F64(bubble * bubble * 37 % 100) / 100.0}
      r={2 + bubble % 3}
      style.animation-delay="{bubble * -430}ms"
    />
  }
}

// A wire basket that reaches from the middle to `rim`, with a handle from there to `end`.
view Basket(rim: F64, end: F64) {
  wires = "M{rim} 14L{rim + 28.0} 23M{rim} 38L{rim + 28.0} 27M11 9H{rim - 6.0}q6 0 6 6v22q0 6 -6 6H11q-6 0 -6 -6V15q0 -6 6 -6"

  <rect x="5" y="9" width={rim - 5.0} height="34" rx="6" fill="url(#mesh)"/>
  <path class="wire" d={wires}/>
  <path class="wire gleam" d={wires}/>
  <rect class="grip" x={rim + 25.0} y="18" width={end - rim - 25.0} height="14" rx="7"/>
  <circle class="eye" cx={end - 8.0} cy="25" r="2.5"/>
}

view Controls() {
  <rect class="gauge" x="-24" y="55" width="48" height="14" rx="3"/>
  <text y="62.5">"180°C"</text>
  for side in [1, -1] {
    <g transform="translate({side * 48} 62)">
      <circle class="dial" r="7.5"/>
      <path class="pointer" d="M0 0l3.5 -4"/>
    </g>
    <circle class="lamp" cx={side * 70} cy="62" r="3.5"/>
  }
}
