// The parts of the ticket for making a chain's trades, and for taking them or a slip back.
import ../attention
import ../choice { Choice }
import ../poll { Figure }
import ../shop
import ../trades { Alternative }
import ../words

pub view Offer(figure: Figure, alternative: Alternative) {
  for earlier in shop.kept_figures key earlier {
    if earlier != figure and alternative.changed.has(earlier) {
      <p class="caution">
        "This would reverse your choice for {words.name(shop.sharing.poll, earlier)}."
      </p>
    }
  }
  <div class="buttons">
    if attention.held == figure {
      <button class="primary" on.click={accept(figure)}>
        if alternative.trades.size == 1 { "Make this trade" } else { "Make these trades" }
      </button>
    } else {
      <p class="hint">"Prefer that? Click the figure to hold it here."</p>
    }
  </div>
}

// The button goes with the chain, so the focus moves to the ticket.
fn accept(figure: Figure) {
  shop.choose(:figure(figure))
  attention.clear()
  Window.focus("ticket")
}

pub view Decisions() {
  if shop.kept.is_empty() {
    <p class="hint">"No honest table is closer to the truth than this one."</p>
    return
  }

  sharing = shop.sharing
  extra = sharing.distance() - shop.closest.distance()

  <h3>"Your choices"</h3>
  <ul class="choices">
    for choice in shop.kept key choice { <li><Decision choice={choice}/></li> }
  </ul>
  <p class="hint">
    if extra == 0 {
      "No honest table is closer to the truth than this one."
    } else {
      "In all, that's {words.points(sharing.poll, extra)} further from the truth than the closest table."
    }
  </p>
  <div class="buttons">
    <button on.click={shop.undo_choice()}>"Undo"</button>
    <button on.click={shop.forget_choices()}>"Back to the closest"</button>
  </div>
}

view Decision(choice: Choice) {
  poll = shop.sharing.poll

  match choice {
    :figure(figure) => {
      "{words.name(poll, figure)} is " <b>"{shop.sharing.sprinkles(figure)}"</b>
    }
    :share(share) => {
      split = shop.shares(share.group)?.split else return
      "{words.answer_name(poll, share)} is "
      <b>{words.honest_percent(split.percents[share.answer], split.counts[share.answer])}</b>
      " of {words.name(poll, share.group.total())}"
    }
  }
}

// This heads the ticket whatever else it shows, since serving may leave the pointer on a doughnut.
pub view WayBack() {
  earlier = shop.earlier else return
  people = words.people(shop.poll_in(earlier.text).total())

  <div class="way-back">
    <p class="hint">
      "You had a poll of {people}{if earlier.choices.is_empty() { "" } else { ", with your choices" }}."
    </p>
    <button on.click={put_back()}>"Put it back"</button>
  </div>
}

fn put_back() {
  shop.put_back()
  Window.focus("ticket")
}
