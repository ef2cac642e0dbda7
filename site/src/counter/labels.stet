// The numbers on the counter: one in each doughnut's hole, and a tag for each total.
import ../poll { Figure }
import ../sharing { Sharing }
import ../words
import ./recipe
import ./stage { Stage }

pub view Label(sharing: Sharing, figure: Figure, stage: Stage) {
  area = stage.area(figure)
  center = area.center()
  sprinkles = sharing.sprinkles(figure)

  <g
    class="label"
    role="button"
    transform="translate({center.x} {center.y})"
    aria-label="{words.name(sharing.poll, figure)}: {sprinkles}%"
  >
    if figure is :cell(_) {
      scale = if sprinkles == 100 { 0.33 } else { 0.44 }
      <text class="number in-hole" font-size={stage.radius() * scale}>"{sprinkles}"</text>
    } else {
      room = ((area.width - 4.0) / stage.screen.letter_width).to_int_clamped(4, 40)
      <Tag
        figure={figure}
        lines={words.wrapped(words.name(sharing.poll, figure), room)}
        percent={sprinkles}
      />
    }
  </g>
}

view Tag(figure: Figure, lines: [Text], percent: Int) {
  drop = 6 * (lines.size - 1)

  for at, line in lines key at {
    <text class="name" y={14 * at - 11 - drop}>{line}</text>
  }
  <g transform="translate(0 {10 + drop})">
    <text class="number total" x={if figure == :everyone { 0 } else { 9 }}>
      "{percent}%"
    </text>
    match figure {
      :row(row) => <rect
        x="-29"
        y="-12"
        width="14"
        height="6"
        rx="3"
        transform="rotate(-28)"
        fill={recipe.sprinkle_color(row)}
      />
      :column(column) => <g>
        <circle class="rim" cx="-21" r="4.6"/>
        <circle class="swatch" cx="-21" r="4.6" stroke={recipe.icing(column)}/>
      </g>
      else => {}
    }
  </g>
}
