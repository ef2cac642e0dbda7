// The numbers on the counter: one in each doughnut's hole, and a tag for each total.
import ../attention
import ../poll { Figure }
import ../sharing { Sharing }
import ../words
import ./recipe
import ./stage { Stage }

pub view Label(sharing: Sharing, figure: Figure, stage: Stage) {
  area = stage.area(figure)
  center = area.center()
  sprinkles = sharing.sprinkles(figure)

  <g
    class="label"
    class.shown={attention.shown == figure}
    role="button"
    tabindex="0"
    transform="translate({center.x} {center.y})"
    aria-label="{words.name(sharing.poll, figure)}: {sprinkles}%"
    aria-pressed={attention.held == figure}
    on.pointerenter={attention.point_at(figure)}
    on.pointerleave={attention.leave(figure)}
    on.focus={attention.point_at(figure)}
    on.blur={attention.leave(figure)}
    on.click={attention.toggle_hold(figure)}
    on.keydown.enter={attention.toggle_hold(figure)}
    on.keydown.space.prevent={attention.toggle_hold(figure)}
  >
    <rect
      class="target"
      x={-area.width / 2.0}
      y={-area.height / 2.0}
      width={area.width}
      height={area.height}
    />
    <rect
      class="frame"
      x={4.0 - area.width / 2.0}
      y={3.0 - area.height / 2.0}
      width={area.width - 8.0}
      height={area.height - 6.0}
      rx="14"
    />
    if figure is :cell(_) {
      scale = if sprinkles == 100 { 0.33 } else { 0.44 }
      <text class="number in-hole" font-size={stage.radius() * scale}>"{sprinkles}"</text>
    } else {
      <Tag
        figure={figure}
        name={words.name(sharing.poll, figure)}
        percent={sprinkles}
        width={area.width}
        scale={stage.screen.text_scale}
      />
    }
  </g>
}

// About how wide a letter of a name is.
const letter_width = 7.6

view Tag(figure: Figure, name: Str, percent: Int, width: F64, scale: F64) {
  lines = words.wrapped(name, (width / scale / letter_width).to_int_clamped(4, 40))

  <g transform="scale({scale})">
    for at, line in lines key at {
      <text class="name" y={14 * (at - lines.size) + 6}>{line}</text>
    }
    <text class="number total" x={if figure == :everyone { 0 } else { 9 }} y="14">
      "{percent}%"
    </text>
    <g transform="translate(-23 14)"><Swatch figure={figure}/></g>
  </g>
}

view Swatch(figure: Figure) {
  if figure is :row(row) {
    <rect
      x="-7"
      y="-3"
      width="14"
      height="6"
      rx="3"
      transform="rotate(-28)"
      fill={recipe.sprinkle_color(row)}
    />
  } else if figure is :column(column) {
    <circle class="rim" r="4.6"/>
    <circle class="swatch" r="4.6" stroke={recipe.icing(column)}/>
  }
}
