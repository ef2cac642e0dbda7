// Tells the trades that it would take to round a figure or a share the other way.
import ../display
import ../groups/groups { Share, ShareTrade }
import ../groups/split { Split }
import ../poll { Figure, Poll }
import ../sharing { Sharing }
import ../trades { Alternative, Upset }
import ../words

pub view Chain(sharing: Sharing, figure: Figure, alternative: Alternative) {
  (after, totals) = (alternative.after, alternative.changed_totals())

  // What's a tie on the counter may not be one for the Everyone line.
  (figures, table) = if display.base == :everyone {
    ("the figures", "the table")
  } else {
    ("the counter's figures", "the counter")
  }

  <h3>
    "To make it {after.sprinkles(figure)} instead: {alternative.trades.size.with_noun("trade")}"
  </h3>
  <ol class="trades">
    for trade in alternative.trades key trade {
      <li>
        if trade.mends is some(upset) { <p class="reason">{reason(sharing.poll, upset)}</p> }
        <Change verb="From" figure={:cell(trade.giver)} before={sharing} after={after}/>
        <Change verb="to" figure={:cell(trade.taker)} before={sharing} after={after}/>
      </li>
    }
  </ol>
  <div class="totals">
    <p class="reason">
      if totals.is_empty() {
        "No total would change."
      } else {
        "These totals would move, and still be honest:"
      }
    </p>
    for total in totals key total {
      <Change verb="" figure={total} before={sharing} after={after}/>
    }
  </div>
  <p class="price">
    {price(after.distance() - sharing.distance(), sharing.poll.total(), figures, table)}
  </p>
}

pub view TradeInGroup(poll: Poll, share: Share, before: Split, trade: ShareTrade) {
  after = trade.after
  (giver, taker) = if before.rounded(share.answer) == :up {
    (share.answer, trade.partner)
  } else {
    (trade.partner, share.answer)
  }

  <h3>"To make it {after.percents[share.answer]} instead: 1 trade"</h3>
  <ol class="trades">
    <li>
      for (verb, answer) in [("From", giver), ("to", taker)] key verb {
        <Step
          verb={verb}
          name={words.answer_name(poll, Share { ..share, answer })}
          from={before.percents[answer]}
          to={after.percents[answer]}
        />
      }
    </li>
  </ol>
  <div class="totals">
    <p class="reason">"No other line would change, and no sprinkle would move."</p>
  </div>
  <p class="price">
    {price(
      after.distance() - before.distance(),
      before.people,
      "this group's shares",
      "this group's line",
    )}
  </p>
}

view Change(verb: Str, figure: Figure, before: Sharing, after: Sharing) {
  <Step
    verb={verb}
    name={words.name(before.poll, figure)}
    from={before.sprinkles(figure)}
    to={after.sprinkles(figure)}
  />
}

view Step(verb: Str, name: Str, from: Int, to: Int) {
  <p class="change">
    <span>
      if not verb.is_empty() { <i>"{verb} "</i> }
      {name}
    </span>
    <b class.gains={to > from}>" {from} → {to}"</b>
  </p>
}

fn reason(poll: Poll, upset: Upset) -> Text {
  match upset {
    :one_over(line) => "Now {words.name(poll, line)} is one over, so:"
    :one_short(line) => "Now {words.name(poll, line)} is one short, so:"
  }
}

fn price(extra: Int, whole: Int, figures: Str, table: Str) -> Text {
  if extra == 0 {
    return "It's a tie: {table} would be just as close to the truth."
  }

  direction = if extra > 0 { "further from" } else { "closer to" }
  "In all, {figures} would be {words.points(extra.abs(), whole)} {direction} the truth."
}
