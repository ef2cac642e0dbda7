// The slip beside the counter. It explains the figure that's being looked at, or else sums up.
import icons { Icon }
import ../attention
import ../poll { Figure }
import ../sharing { Sharing }
import ../shop
import ../words
import ./chain { Chain }
import ./decisions { Decisions, Offer, WayBack }
import ./receipt { Receipt }

pub view Ticket() {
  <aside id="ticket" aria-label="Ticket" tabindex="-1" class.held={attention.held is not none}>
    <div class="paper">
      <WayBack/>
      if attention.shown is some(figure) {
        if attention.held == figure {
          <button class="ghost icon small let-go" aria-label="Let go" on.click={let_go()}>
            <Icon name={icons.x}/>
          </button>
        }
        <Explanation sharing={shop.sharing} figure={figure}/>
      } else {
        <Receipt sharing={shop.sharing}/>
        <Decisions/>
      }
    </div>
  </aside>
}

fn let_go() {
  attention.clear()
  Window.focus("ticket")
}

view Explanation(sharing: Sharing, figure: Figure) {
  poll = sharing.poll

  <h2>{words.name(poll, figure)}</h2>
  <p class="share">
    "{poll.people(figure).with_commas()} of {words.people(poll.total())} is "
    <b>{words.true_percent(poll, figure)}</b>
  </p>
  if sharing.rounded(figure) != :exactly { <Ruler sharing={sharing} figure={figure}/> }
  <p class="verdict">{verdict(sharing, figure)}</p>
  if attention.alternative is some(alternative) {
    <Chain sharing={sharing} figure={figure} alternative={alternative}/>
    <Offer figure={figure} alternative={alternative}/>
  }
}

fn verdict(sharing: Sharing, figure: Figure) -> Text {
  sprinkles = sharing.sprinkles(figure).with_noun("sprinkle")
  match sharing.rounded(figure) {
    :up => "Rounded up to {sprinkles}."
    :down => "Rounded down to {sprinkles}."
    :exactly if sharing.poll.people(figure) == 0 => "Nobody is here, so it never gets a sprinkle."
    :exactly => "Exactly {sprinkles}. There's nothing to round, so no trade can change it."
  }
}

// Shows where the truth lies between the two whole numbers that it could be rounded to.
view Ruler(sharing: Sharing, figure: Figure) {
  (share, total) = (100 * sharing.poll.people(figure), sharing.poll.total())
  truth = 44.0 + 212.0 * F64(share % total) / F64(total)
  is_up = sharing.rounded(figure) == :up

  <svg class="ruler" viewBox="0 0 300 40" aria-hidden="true">
    <path class="span" d="M36 20H264"/>
    <path class="pull" d="M{truth} 20H{if is_up { 264 } else { 36 }}"/>
    <circle class="truth" cx={truth} cy="20" r="6"/>
    <End x={20} number={share / total} is_chosen={not is_up}/>
    <End x={280} number={share / total + 1} is_chosen={is_up}/>
  </svg>
}

view End(x: Int, number: Int, is_chosen: Bool) {
  <g class="whole" class.chosen={is_chosen}>
    <circle cx={x} cy="20" r="17"/>
    <text x={x} y="20">"{number}"</text>
  </g>
}
