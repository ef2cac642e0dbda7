// The slip beside the counter. It explains the figure that's being looked at, or else sums up.
import icons { Icon }
import ../attention
import ../choice { Choice }
import ../groups/groups { Share }
import ../groups/split { Split }
import ../poll { Answer, Figure }
import ../sharing { Rounded, Sharing }
import ../shop
import ../words
import ./chain { Chain, TradeInGroup }
import ./decisions { Decisions, Offer, WayBack }
import ./receipt { Receipt }

pub view Ticket() {
  <aside
    id="ticket"
    aria-label="Ticket"
    tabindex="-1"
    class.held={attention.held is some(:figure(_))}
    class.covered={attention.is_in_groups}
  >
    <div class="paper">
      <WayBack/>
      if attention.shown is not none and not attention.is_in_groups {
        <Detail/>
      } else {
        <Receipt sharing={shop.sharing}/>
        <Decisions/>
      }
    </div>
  </aside>
}

// This stands in for the ticket while she looks at the table of groups. It comes after that table,
// so that Tab leads on to its trade, and so that on a narrow screen the table doesn't jump about.
pub view GroupTicket() {
  if not attention.is_in_groups { return }
  <aside
    class="for-groups"
    aria-label="Ticket for the table"
    tabindex="-1"
    class.held={attention.is_held}
  >
    <div class="paper">
      <WayBack/>
      <Detail/>
    </div>
  </aside>
}

view Detail() {
  if attention.is_held {
    <button class="ghost icon small let-go" aria-label="Let go" on.click={let_go()}>
      <Icon name={icons.x}/>
    </button>
  }
  if attention.shown is some(figure) { <Explanation sharing={shop.sharing} figure={figure}/> }
  if attention.shown_share is some(share) { <ShareExplanation share={share}/> }
}

fn let_go() {
  attention.clear()
  Window.focus("ticket")
}

view Explanation(sharing: Sharing, figure: Figure) {
  poll = sharing.poll

  <h2>{words.name(poll, figure)}</h2>
  <Truth count={poll.people(figure)} whole={poll.total()} rounded={sharing.rounded(figure)}/>
  <p class="verdict">{verdict(sharing, figure)}</p>
  if attention.alternative is some(alternative) {
    <Chain sharing={sharing} figure={figure} alternative={alternative}/>
    <Offer
      choice={:figure(figure)}
      moved={alternative.changed.map(other => Choice.figure(other))}
      trades={alternative.trades.size}
    />
  }
}

fn verdict(sharing: Sharing, figure: Figure) -> Text {
  sprinkles = sharing.sprinkles(figure).with_noun("sprinkle")
  match sharing.rounded(figure) {
    :up => "Rounded up to {sprinkles}."
    :down => "Rounded down to {sprinkles}."
    :exactly if sharing.poll.people(figure) == 0 => "Nobody is here, so it never gets a sprinkle."
    :exactly => "Exactly {sprinkles}. There's nothing to round, so no trade can change it."
  }
}

view ShareExplanation(share: Share) {
  (poll, answer) = (shop.sharing.poll, share.answer)

  <h2>{words.share_name(poll, share)}</h2>
  if shop.shares(share.group) is some(line) {
    split = line.split
    <Truth count={split.counts[answer]} whole={split.people} rounded={split.rounded(answer)}/>
    <p class="verdict">{share_verdict(split, answer)}</p>
    if line.trade(answer) is some(trade) {
      <TradeInGroup poll={poll} share={share} before={split} trade={trade}/>
      <Offer
        choice={:share(share)}
        moved={[:share(share), :share(Share { ..share, answer: trade.partner })]}
        trades={1}
      />
    }
  } else {
    <p class="verdict">"Nobody is in this group, so it has no shares."</p>
  }
}

fn share_verdict(split: Split, answer: Answer) -> Text {
  percent = split.percents[answer]
  match split.rounded(answer) {
    :up => "Rounded up to {percent}%."
    :down if percent == 0 => "Rounded down to 0, and written <1%."
    :down => "Rounded down to {percent}%."
    :exactly => "Exactly {percent}%. There's nothing to round, so no trade can change it."
  }
}

view Truth(count: Int, whole: Int, rounded: Rounded) {
  <p class="share">
    "{count.with_commas()} of {words.people(whole)} is " <b>{words.percent_of(count, whole)}</b>
  </p>
  if rounded != :exactly {
    <Ruler share={100 * count} total={whole} is_up={rounded == :up}/>
  }
}

// Shows where the truth lies between the two whole numbers that it could be rounded to.
view Ruler(share: Int, total: Int, is_up: Bool) {
  truth = 44.0 + 212.0 * F64(share % total) / F64(total)

  <svg class="ruler" viewBox="0 0 300 40" aria-hidden="true">
    <path class="span" d="M36 20H264"/>
    <path class="pull" d="M{truth} 20H{if is_up { 264 } else { 36 }}"/>
    <circle class="truth" cx={truth} cy="20" r="6"/>
    <End x={20} number={share / total} is_chosen={not is_up}/>
    <End x={280} number={share / total + 1} is_chosen={is_up}/>
  </svg>
}

view End(x: Int, number: Int, is_chosen: Bool) {
  <g class="whole" class.chosen={is_chosen}>
    <circle cx={x} cy="20" r="17"/>
    <text x={x} y="20">"{number}"</text>
  </g>
}
