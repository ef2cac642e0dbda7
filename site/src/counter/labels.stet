// The numbers on the counter: one in each doughnut's hole, and a tag for each total.
import extra/data_table/cells
import ../attention
import ../poll { Figure, Poll }
import ../sharing { Sharing }
import ../trays { Seat, seat_of }
import ../words
import ./recipe
import ./stage { Stage }

// Tab stops at only one figure, and the arrow keys reach the rest.
var last_focused = Figure.everyone

fn is_tab_stop(poll: Poll, figure: Figure) -> Bool {
  figure == if poll.has(@last_focused) { @last_focused } else { :everyone }
}

fn hear_focus(figure: Figure) {
  @last_focused = figure
  attention.point_at(:figure(figure))
}

fn id_of(seat: Seat) -> HtmlName { "seat-{seat.tray}-{seat.place}" }

// On a small screen the ticket comes up from below, and mustn't hide what was tapped.
fn hear_click(event: PointerEvent, figure: Figure, seat: Seat) {
  attention.toggle_hold(:figure(figure))
  if event.touch { Window.scroll_into_view(id_of(seat)) }
}

fn hear_key(event: KeyEvent, figure: Figure, stage: Stage) {
  if event.alt { return }
  if event.key is "Enter" | " " {
    attention.toggle_hold(:figure(figure))
  } else {
    move = cells.move_for(event.key, event.ctrl or event.meta, false) else return
    seat = seat_of(figure, stage.grouping)
    last = cells.Cell { line: stage.trays, column: stage.places }
    next = cells.Cell { line: seat.tray, column: seat.place }.after(move, last, stage.trays)
    Window.focus(id_of(Seat { tray: next.line, place: next.column }))
  }

  event.prevent_default()
}

pub view Label(sharing: Sharing, figure: Figure, stage: Stage) {
  area = stage.area(figure)
  center = area.center()
  seat = seat_of(figure, stage.grouping)
  sprinkles = sharing.sprinkles(figure)

  <g
    id={id_of(seat)}
    class="label"
    class.shown={attention.shown == figure}
    role="button"
    tabindex={if is_tab_stop(sharing.poll, figure) { 0 } else { -1 }}
    transform="translate({center.x} {center.y})"
    aria-label="{words.name(sharing.poll, figure)}: {sprinkles}%"
    aria-pressed={attention.held == :figure(figure)}
    on.pointerenter={attention.point_at(:figure(figure))}
    on.pointerleave={attention.leave(:figure(figure))}
    on.focus={hear_focus(figure)}
    on.blur={attention.leave(:figure(figure))}
    on.click={hear_click(event, figure, seat)}
    on.keydown={hear_key(event, figure, stage)}
  >
    <rect
      class="target"
      x={-area.width / 2.0}
      y={-area.height / 2.0}
      width={area.width}
      height={area.height}
    />
    <rect
      class="frame"
      x={4.0 - area.width / 2.0}
      y={3.0 - area.height / 2.0}
      width={area.width - 8.0}
      height={area.height - 6.0}
      rx="14"
    />
    if figure is :cell(_) {
      scale = if sprinkles == 100 { 0.33 } else { 0.44 }
      <text class="number in-hole" font-size={stage.radius() * scale}>"{sprinkles}"</text>
    } else {
      <Tag
        figure={figure}
        name={words.name(sharing.poll, figure)}
        percent={sprinkles}
        width={area.width}
        scale={stage.screen.text_scale}
      />
    }
  </g>
}

// About how wide a letter of a name is.
const letter_width = 7.6

view Tag(figure: Figure, name: Str, percent: Int, width: F64, scale: F64) {
  lines = words.wrapped(name, ((width / scale - 6.0) / letter_width).to_int_clamped(4, 40))

  <g transform="scale({scale})">
    for at, line in lines key at {
      <text class="name" y={14 * (at - lines.size) + 6}>{line}</text>
    }
    <text class="number total" x={if figure == :everyone { 0 } else { 9 }} y="14">
      "{percent}%"
    </text>
    <g transform="translate(-23 14)"><Swatch figure={figure}/></g>
  </g>
}

view Swatch(figure: Figure) {
  if figure is :row(row) {
    <rect
      x="-7"
      y="-3"
      width="14"
      height="6"
      rx="3"
      transform="rotate(-28)"
      fill={recipe.sprinkle_color(row)}
    />
  } else if figure is :column(column) {
    <circle class="rim" r="4.6"/>
    <circle class="swatch" r="4.6" stroke={recipe.icing(column)}/>
  }
}
