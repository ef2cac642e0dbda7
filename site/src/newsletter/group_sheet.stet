// The table of each group's own shares.
import ../counter/fryer
import ../shop
import ./group_layout { Line, small_group_note }
import ./layout { Version }
import ./sheet { Sheet }

live lines = group_layout.lines(shop.sharing, shop.made, fryer.grouping)
live width = fryer.grouping.across(shop.sharing.poll).answers.size

pub view GroupSheet(version: Version) {
  <Sheet
    headings={group_layout.headings(shop.sharing.poll, fryer.grouping)}
    names={@lines.map(line => line.name)}
  >
    view entry(at, place) {
      line = @lines.get(at) else return
      if place < @width {
        <Entry line={line} place={place} is_last={at == @lines.size - 1} version={version}/>
      } else if place == @width {
        <span
          class="entry total"
          class.wrong={version == :ordinary and not line.adds_up_one_by_one()}
        >
          {line.total(version)}
        </span>
      } else {
        <span class="entry people">{line.people()}</span>
      }
    }
  </Sheet>
  <p class="footnote">{footnote(version)}</p>
  if @lines.any(line => line.is_small) { <p class="footnote">{small_group_note}</p> }
}

table footnote(shown: Version) -> Str {
  :honest   => "Percentages of each group. Each is rounded up (▲) or down so that its line adds up to 100."
  :ordinary => "Each share at its nearest whole number. A total is underlined if its line doesn't add up to it."
  :truth    => "The true percentages of each group, cut off after two places."
  :counts   => "The number of people in each cell."
}

view Entry(line: Line, place: Size, is_last: Bool, version: Version) {
  <span
    class="entry"
    class.total={is_last}
    class.up={version == :honest and line.split?.rounded(place) == :up}
  >
    {line.share(version, place)}
  </span>
}
