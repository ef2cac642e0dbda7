// The parts of the ticket for making a chain's trades, and for taking them or a slip back.
import ../attention
import ../choice { Choice }
import ../shop
import ../words
import ./closeness

// `moved` has all that the trades would change. The button is pinned, with room for one caution.
pub view Offer(choice: Choice, moved: List<Choice>, trades: Int) {
  reversed = shop.kept.filter(earlier => moved.has(earlier))

  if reversed.size > 1 or not attention.is_held {
    for earlier in reversed key earlier { <Caution earlier={earlier}/> }
  }
  <div class="buttons">
    if attention.is_held {
      match reversed {
        [] => {}
        [only] => <Caution earlier={only}/>
        else => <p class="caution of-several">
          "This would reverse your choices for {reversed.size} figures."
        </p>
      }
      <button class="primary" on.click={accept(choice)}>
        if trades == 1 { "Make this trade" } else { "Make these trades" }
      </button>
    } else {
      <p class="hint">"Prefer that? Click the figure to hold it here."</p>
    }
  </div>
}

view Caution(earlier: Choice) {
  <p class="caution">"This would reverse your choice for {name_of(earlier)}."</p>
}

fn name_of(choice: Choice) -> Text {
  match choice {
    :figure(figure) => words.name(shop.sharing.poll, figure)
    :share(share) => words.share_name(shop.sharing.poll, share)
  }
}

// The button goes with the chain, so the focus moves to the ticket.
fn accept(choice: Choice) {
  shop.choose(choice)
  attention.clear()
  Window.focus("ticket")
}

pub view Decisions() {
  if shop.kept.is_empty() {
    <Closeness/>
    return
  }

  <h3>"Your choices"</h3>
  <ul class="choices">
    for choice in shop.kept key choice { <li><Decision choice={choice}/></li> }
  </ul>
  <Closeness/>
  <div class="buttons">
    <button on.click={shop.undo_choice()}>"Undo"</button>
    <button on.click={shop.forget_choices()}>"Back to the closest"</button>
  </div>
}

view Closeness() {
  for at, sentence in closeness.sentences() key at { <p class="hint closeness">{sentence}</p> }
}

view Decision(choice: Choice) {
  poll = shop.sharing.poll

  match choice {
    :figure(figure) => {
      "{words.name(poll, figure)} is " <b>"{shop.sharing.sprinkles(figure)}"</b>
    }
    :share(share) => {
      split = shop.shares(share.group)?.split else return
      "{words.answer_name(poll, share)} is "
      <b>{words.honest_percent(split.percents[share.answer], split.counts[share.answer])}</b>
      " of {words.name(poll, share.group.total())}"
    }
  }
}

// This heads the ticket whatever else it shows, since serving may leave the pointer on a doughnut.
pub view WayBack() {
  work = shop.set_aside else return
  people = words.people(shop.poll_in(work.text).total())

  <div class="way-back">
    <p class="hint">
      "You had a poll of {people}{if work.has_choices() { ", with your choices" } else { "" }}."
    </p>
    <button on.click={put_back()}>"Put it back"</button>
  </div>
}

fn put_back() {
  shop.put_back()
  Window.focus("ticket")
}
