// The table of each group's own shares.
import ../attention { Target }
import ../choice { Choice }
import ../counter/fryer
import ../poll { Answer }
import ../shop
import ./group_layout { Line, small_group_note }
import ./layout { Version }
import ./sheet { Sheet }

live lines = group_layout.lines(shop.sharing, shop.made, fryer.grouping)
live width = fryer.grouping.across(shop.sharing.poll).answers.size

pub view GroupSheet(version: Version) {
  <Sheet
    headings={group_layout.headings(shop.sharing.poll, fryer.grouping)}
    names={@lines.map(line => line.name)}
  >
    view entry(at, place) {
      line = @lines.get(at) else return
      if place < @width {
        <Entry line={line} place={place} is_last={at == @lines.size - 1} version={version}/>
      } else if place == @width {
        <span
          class="entry total"
          class.wrong={version == :ordinary and not line.adds_up_one_by_one()}
        >
          {line.total(version)}
        </span>
      } else {
        <span class="entry people">{line.people()}</span>
      }
    }
  </Sheet>
  <p class="footnote">{footnote(version)}</p>
  if @lines.any(line => line.is_small) { <p class="footnote">{small_group_note}</p> }
}

table footnote(shown: Version) -> Str {
  :honest   => "Percentages of each group. Each is rounded up (▲) or down so that its line adds up to 100."
  :ordinary => "Each share at its nearest whole number. A total is underlined if its line doesn't add up to it."
  :truth    => "The true percentages of each group, cut off after two places."
  :counts   => "The number of people in each cell."
}

view Entry(line: Line, place: Answer, is_last: Bool, version: Version) {
  choice = line.choice(fryer.grouping, place)
  target = Target.in_groups(choice)

  <button
    class="plain entry"
    class.total={is_last}
    class.up={version == :honest and line.split?.rounded(place) == :up}
    class.shown={is_shown(choice)}
    aria-pressed={attention.held == target}
    on.pointerenter={attention.point_at(target)}
    on.pointerleave={attention.leave(target)}
    on.click={attention.toggle_hold(target)}
  >
    {line.share(version, place)}
  </button>
}

fn is_shown(choice: Choice) -> Bool {
  match choice {
    :figure(figure) => attention.shown == figure
    :share(share) => attention.shown_share == share
  }
}
