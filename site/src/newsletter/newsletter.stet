// The table that goes in the newsletter, with the other versions of it to check against.
import browser
import csv
import icons { Icon }
import widgets/tabs
import widgets/toasts
import ../attention
import ../audit { Audit, ordinary_percent }
import ../choice { Wish }
import ../display
import ../poll { Figure }
import ../sharing { Sharing }
import ../shop
import ../trays { Grouping }
import ./clipboard
import ./group_sheet { GroupSheet }
import ./layout { Version }
import ./other_notes
import ./printing { Base }
import ./sheet { Name, Sheet }

var version = Version.honest

live lines = layout.lines(shop.sharing.poll, display.grouping)
live notes = other_notes.of(shop.served, shop.gathered)

// The totals that ordinary rounding gets wrong. The grand total is one if either set of subtotals
// doesn't add up to it.
live wrong_totals = {
  poll = shop.sharing.poll
  found = Audit.of(poll, figure => ordinary_percent(poll, figure))
  if (found.rows, found.columns) == (100, 100) {
    found.mismatches
  } else {
    found.mismatches + [:everyone]
  }
}

pub view Newsletter() {
  <section
    class="case newsletter"
    class.of-groups={display.base == :each_group}
    aria-labelledby="newsletter-title"
  >
    <header>
      <h2 id="newsletter-title">"For the newsletter"</h2>
      <div class="row">
        <button
          on.click={copy_table(shop.sharing, shop.made, display.grouping, display.base, @notes)}
        >
          <Icon name={icons.clipboard_copy}/>"Copy the honest table"
        </button>
        <button
          on.click={download_table(shop.sharing, shop.made, display.grouping, display.base, @notes)}
        >
          <Icon name={icons.download}/>"Save it as CSV"
        </button>
      </div>
    </header>
    <div class="base">
      <span id="base">"Percentages of"</span>
      <div class="segmented" role="group" aria-labelledby="base">
        for item in Base.all {
          <button aria-pressed={item == display.base} on.click={display.set_base(item)}>
            {item.title}
          </button>
        }
      </div>
    </div>
    <tabs.Tabs
      id="versions"
      aria-label="Version"
      items={Version.all}
      selected={@version}
      on.select={@version = value}
    >
      view label(item) { {item.title} }
    </tabs.Tabs>
    <tabs.Panel id="versions">
      match display.base {
        :everyone => <EveryoneSheet/>
        :each_group => <GroupSheet version={@version}/>
      }
      for at, note in @notes key at { <p class="footnote other">{note}</p> }
    </tabs.Panel>
  </section>
}

table footnote(shown: Version) -> Str {
  :honest   => "Percentages of everyone. Each is rounded up (▲) or down so that the totals add up."
  :ordinary => "Each figure at its nearest whole number. A total is underlined if its row or column doesn't add up to it."
  :truth    => "The true percentages of everyone, cut off after two places."
  :counts   => "The number of people in each cell."
}

view EveryoneSheet() {
  <Sheet
    headings={layout.headings(shop.sharing.poll, display.grouping)}
    names={@lines.map(line => Name { text: line.name })}
  >
    view entry(at, place) {
      line = @lines.get(at) else return
      if line.figures.get(place) is some(figure) { <Entry figure={figure}/> }
    }
  </Sheet>
  <p class="footnote">{footnote(@version)}</p>
}

// The keyboard reaches each figure on the counter, so Tab doesn't stop at them again here.
view Entry(figure: Figure) {
  <button
    class="plain entry"
    tabindex="-1"
    class.total={figure is not :cell(_)}
    class.up={@version == :honest and shop.sharing.rounded(figure) == :up}
    class.wrong={@version == :ordinary and @wrong_totals.has(figure)}
    class.shown={attention.shown == figure}
    on.pointerenter={attention.point_at(:figure(figure))}
    on.pointerleave={attention.leave(:figure(figure))}
    on.click={attention.toggle_hold(:figure(figure))}
  >
    {@version.entry(shop.sharing, figure)}
  </button>
}

action copy_table(
  sharing: Sharing,
  made: List<Wish>,
  grouping: Grouping,
  base: Base,
  notes: List<Text>,
) {
  skip if running

  claim before Clipboard.write(text) {
    last printing.texts(sharing, made, grouping, base, notes) returned printed
      and text == clipboard.write(printed)
  }

  if await Clipboard.write(clipboard.write(printing.texts(sharing, made, grouping, base, notes))) {
    toasts.show("Copied. Paste it into a spreadsheet or a document.", kind: :success)
  } else {
    toasts.show("This browser wouldn't copy it. Save it as CSV instead.", kind: :error)
  }
}

fn download_table(
  sharing: Sharing,
  made: List<Wish>,
  grouping: Grouping,
  base: Base,
  notes: List<Text>,
) {
  claim before save_as_csv(printed) {
    last printing.texts(sharing, made, grouping, base, notes) returned printed
  }

  save_as_csv(printing.texts(sharing, made, grouping, base, notes))
}

fn save_as_csv(printed: List<List<Text>>) {
  var writer = csv.Writer.for_people(',')
  for row in printed { writer.write_row(row) }

  // Excel needs the mark at the start to read the file as UTF-8.
  Files.download(File(["\u{feff}{writer.take_text()}"], "honest-sprinkles.csv"))
}
