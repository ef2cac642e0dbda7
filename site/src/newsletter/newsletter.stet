// The newsletter's part of the page: its switch, its tabs, and whichever table they ask for.
import widgets/tabs
import ../display
import ../shop
import ./everyone_sheet { EveryoneSheet }
import ./group_sheet { GroupSheet }
import ./handing_over { HandOverButtons }
import ./other_notes
import ./printing { Base }
import ./versions { Version }

var version = Version.honest
live notes = other_notes.of(shop.served, shop.gathered)

pub view Newsletter() {
  <section
    class="case newsletter"
    class.of-groups={display.base == :each_group}
    aria-labelledby="newsletter-title"
  >
    <header>
      <h2 id="newsletter-title">"For the newsletter"</h2>
      <HandOverButtons notes={@notes}/>
    </header>
    <div class="base">
      <span id="base">"Percentages of"</span>
      <div class="segmented" role="group" aria-labelledby="base">
        for item in Base.all {
          <button aria-pressed={item == display.base} on.click={display.set_base(item)}>
            {item.title}
          </button>
        }
      </div>
    </div>
    <tabs.Tabs
      id="versions"
      aria-label="Version"
      items={Version.all}
      selected={@version}
      on.select={@version = value}
    >
      view label(item) { {item.title} }
    </tabs.Tabs>
    <tabs.Panel id="versions">
      match display.base {
        :everyone => <EveryoneSheet version={@version}/>
        :each_group => <GroupSheet version={@version}/>
      }
      for at, note in @notes key at { <p class="footnote other">{note}</p> }
    </tabs.Panel>
  </section>
}
