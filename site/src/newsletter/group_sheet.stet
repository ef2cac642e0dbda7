// The table of each group's own shares.
import extra/data_table/cells
import ../attention { Target }
import ../choice { Choice }
import ../display
import ../shop
import ./group_layout { Line, small_group_note }
import ./sheet { Name, Sheet }
import ./versions { Version }

live lines = group_layout.lines(shop.sharing, shop.made, display.grouping)
live width = display.grouping.across(shop.sharing.poll).answers.size

// Tab stops at only one figure, and the arrow keys reach the rest.
var last_focused = cells.Cell { line: 0, column: 0 }
live last = cells.Cell { line: @lines.size - 1, column: @width - 1 }

live tab_stop = cells.Cell {
  line: min(@last_focused.line, @last.line),
  column: min(@last_focused.column, @last.column),
}

fn id_of(cell: cells.Cell) -> HtmlName { "share-{cell.line}-{cell.column}" }

fn hear_focus(cell: cells.Cell, target: Target) {
  @last_focused = cell
  attention.point_at(target)
}

fn hear_key(event: KeyEvent, cell: cells.Cell) {
  if event.alt { return }
  move = cells.move_for(event.key, event.ctrl or event.meta, false) else return
  next = id_of(cell.after(move, @last, @lines.size))
  Window.focus(next)
  Window.scroll_into_view(next)
  event.prevent_default()
}

// On a small screen the ticket comes up from below, and mustn't hide what was tapped. Nor should
// the focus keep it there once a second tap has let go.
fn hear_click(event: PointerEvent, cell: cells.Cell, target: Target) {
  attention.toggle_hold(target)
  if event.touch {
    attention.leave(target)
    Window.scroll_into_view(id_of(cell))
  }
}

pub view GroupSheet(version: Version) {
  <Sheet
    headings={group_layout.headings(shop.sharing.poll, display.grouping)}
    names={@lines.map(line => Name { text: line.name, mark: line.mark() })}
  >
    view entry(at, place) {
      line = @lines.get(at) else return
      if place < @width {
        <Entry line={line} cell={cells.Cell { line: at, column: place }} version={version}/>
      } else if place == @width {
        <span
          class="entry total"
          class.wrong={version == :ordinary and not line.adds_up_one_by_one()}
        >
          {line.total(version)}
        </span>
      } else {
        <span class="entry people">{line.people()}</span>
      }
    }
  </Sheet>
  <p class="footnote">{footnote(version)}</p>
  if @lines.any(line => line.is_small) { <p class="footnote">{small_group_note}</p> }
}

table footnote(shown: Version) -> Str {
  :honest   => "Percentages of each group. Each is rounded up (▲) or down so that its line adds up to 100."
  :ordinary => "Each share at its nearest whole number. A total is underlined if its line doesn't add up to it."
  :truth    => "The true percentages of each group, cut off after two places."
  :counts   => "The number of people in each cell."
}

view Entry(line: Line, cell: cells.Cell, version: Version) {
  place = cell.column
  choice = line.choice(display.grouping, place)
  target = Target.in_groups(choice)

  <button
    id={id_of(cell)}
    class="plain entry"
    tabindex={if cell == @tab_stop { 0 } else { -1 }}
    class.total={cell.line == @last.line}
    class.up={version == :honest and line.split?.rounded(place) == :up}
    class.shown={is_shown(choice)}
    aria-pressed={attention.held == target}
    on.pointerenter={if not event.touch { attention.point_at(target) }}
    on.pointerleave={attention.leave(target)}
    on.focus={hear_focus(cell, target)}
    on.blur={attention.leave(target)}
    on.click={hear_click(event, cell, target)}
    on.keydown={hear_key(event, cell)}
  >
    {line.share(version, place)}
  </button>
}

fn is_shown(choice: Choice) -> Bool {
  match choice {
    :figure(figure) => attention.shown == figure
    :share(share) => attention.shown_share == share
  }
}
