// The table of percentages of everyone, which has the counter's figures.
import ../attention
import ../audit { Audit, ordinary_percent }
import ../display
import ../poll { Figure }
import ../shop
import ./layout
import ./sheet { Name, Sheet }
import ./versions { Version }

live lines = layout.lines(shop.sharing.poll, display.grouping)
live people = shop.sharing.poll.total()

// The totals that ordinary rounding gets wrong. The grand total is one if either set of subtotals
// doesn't add up to it.
live wrong_totals = {
  poll = shop.sharing.poll
  found = Audit.of(poll, figure => ordinary_percent(poll, figure))
  if (found.rows, found.columns) == (100, 100) {
    found.mismatches
  } else {
    found.mismatches + [:everyone]
  }
}

pub view EveryoneSheet(version: Version) {
  <Sheet
    headings={layout.headings(shop.sharing.poll, display.grouping)}
    names={@lines.map(line => Name { text: line.name })}
  >
    view entry(at, place) {
      line = @lines.get(at) else return
      if line.figures.get(place) is some(figure) { <Entry figure={figure} version={version}/> }
    }
  </Sheet>
  <p class="footnote">{footnote(version)}</p>
}

table footnote(shown: Version) -> Str {
  :honest   => "Percentages of everyone. Each is rounded up (▲) or down so that the totals add up."
  :ordinary => "Each figure at its nearest whole number. A total is underlined if its row or column doesn't add up to it."
  :truth    => "The true percentages of everyone, cut off after two places."
  :counts   => "The number of people in each cell."
}

// The keyboard reaches each figure on the counter, so Tab doesn't stop at them again here.
view Entry(figure: Figure, version: Version) {
  <button
    class="plain entry"
    tabindex="-1"
    class.total={figure is not :cell(_)}
    class.up={version == :honest and shop.sharing.rounded(figure) == :up}
    class.wrong={version == :ordinary and @wrong_totals.has(figure)}
    class.shown={attention.shown == figure}
    on.pointerenter={attention.point_at(:figure(figure))}
    on.pointerleave={attention.leave(:figure(figure))}
    on.click={attention.toggle_hold(:figure(figure))}
  >
    {version.write(shop.sharing.sprinkles(figure), shop.sharing.poll.people(figure), @people)}
  </button>
}
