// The fryer, seen from above, and the state of the regrouping that goes through it.
import ../trays { Grouping }
import ./stage { Area }

const regrouping_ms = 2600.0

pub var grouping = Grouping.by_rows
pub var progress = 0.0

live goal = if @grouping == :by_rows { 0.0 } else { 1.0 }
pub live is_frying = @progress != @goal

pub fn regroup(wanted: Grouping) {
  @grouping = wanted
  if Window.matches_media("(prefers-reduced-motion: reduce)") { @progress = @goal }
}

task fry {
  run while @is_frying

  var last_frame = await Window.next_frame()
  loop {
    now = await Window.next_frame()
    reach = (now - last_frame) / regrouping_ms
    last_frame = now
    @progress = @goal.clamp(@progress - reach, @progress + reach)
  }
}

pub view Fryer(area: Area) {
  (width, height) = (area.width, area.height)

  <g
    class="fryer"
    class.hot={@is_frying}
    transform="translate({area.x} {area.y})"
    aria-hidden="true"
  >
    <linearGradient id="steel" x2="0" y2="1">
      <stop offset="0" stop-color="#e6e9ee"/>
      <stop offset="1" stop-color="#aab1bc"/>
    </linearGradient>
    <linearGradient id="oil" x2="0" y2="1">
      <stop offset="0" stop-color="#d98a12"/>
      <stop offset="0.3" stop-color="#f5b731"/>
      <stop offset="1" stop-color="#fbd262"/>
    </linearGradient>
    <rect class="vat" width={width} height={height} rx="18" fill="url(#steel)"/>
    <rect x="7" y="7" width={width - 14.0} height={height - 14.0} rx="12" fill="url(#oil)"/>
    for wire in 1..(width / 22.0).to_int_clamped(1, 100) {
      <path class="wire" d="M{wire * 22 + 1} 9V{height - 9.0}"/>
    }
    for bubble in 0..(width / 18.0).to_int_clamped(0, 100) {
      <circle
        class="bubble"
        cx={20.0 + (width - 40.0) * F64(bubble * 618 % 1000) / 1000.0}
        cy={17.0 + (height - 34.0) * F64(bubble * bubble * 37 % 100) / 100.0}
        r={2 + bubble % 4}
        style.animation-delay="{bubble * -430}ms"
      />
    }
  </g>
}
