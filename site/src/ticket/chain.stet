// Tells the trades that it would take to round a figure the other way.
import ../poll { Figure, Poll }
import ../sharing { Sharing }
import ../trades { Alternative, Upset }
import ../words

pub view Chain(sharing: Sharing, figure: Figure, alternative: Alternative) {
  (after, totals) = (alternative.after, alternative.changed_totals())

  <h3>
    "To make it {after.sprinkles(figure)} instead: {alternative.trades.size.with_noun("trade")}"
  </h3>
  <ol class="trades">
    for trade in alternative.trades key trade {
      <li>
        if trade.mends is some(upset) { <p class="reason">{reason(sharing.poll, upset)}</p> }
        <Change verb="From" figure={:cell(trade.giver)} before={sharing} after={after}/>
        <Change verb="to" figure={:cell(trade.taker)} before={sharing} after={after}/>
      </li>
    }
  </ol>
  <div class="totals">
    <p class="reason">
      if totals.is_empty() {
        "No total would change."
      } else {
        "These totals would move, and still be honest:"
      }
    </p>
    for total in totals key total {
      <Change verb="" figure={total} before={sharing} after={after}/>
    }
  </div>
  <p class="price">{price(sharing.poll, after.distance() - sharing.distance())}</p>
}

view Change(verb: Str, figure: Figure, before: Sharing, after: Sharing) {
  (from, to) = (before.sprinkles(figure), after.sprinkles(figure))

  <p class="change">
    <span>
      if not verb.is_empty() { <i>"{verb} "</i> }
      {words.name(before.poll, figure)}
    </span>
    <b class.gains={to > from}>" {from} → {to}"</b>
  </p>
}

fn reason(poll: Poll, upset: Upset) -> Text {
  match upset {
    :one_over(line) => "Now {words.name(poll, line)} is one over, so:"
    :one_short(line) => "Now {words.name(poll, line)} is one short, so:"
  }
}

fn price(poll: Poll, extra: Int) -> Text {
  if extra == 0 {
    return "It's a tie: the table would be just as close to the truth."
  }

  direction = if extra > 0 { "further from" } else { "closer to" }
  "In all, the figures would be {words.points(poll, extra.abs())} {direction} the truth."
}
