// The poll that's being served, and how its sprinkles are shared.
import json { Json }
import storage
import ./choices
import ./examples { Example }
import ./paste/reading
import ./poll { Figure, Poll }
import ./sharing { Sharing }

// The counts are kept as they were pasted, so that they can be edited again.
data Order { text: Text = Example.flavors.text, choices: List<Figure> = [] }
Order is Json

live order = storage.slot("order", Order {})

pub live text = @order.value.text
live served = poll_in(@text)
pub live closest = Sharing(@served)

live chosen = choices.replay(@closest, @order.value.choices)
pub live sharing = @chosen.sharing
pub live kept = @chosen.kept

// Only text that can be read is ever saved, unless someone has changed the browser's storage.
fn poll_in(text: Str) -> Poll {
  (reading.read(text) catch _ { return poll_in(Example.flavors.text) }).poll
}

pub fn would_lose_choices(next: Poll) -> Bool {
  not @kept.is_empty() and not choices.carry_over(@served, next)
}

pub fn serve(text: Str) {
  @order.change(it => {
    if not choices.carry_over(poll_in(it.text), poll_in(text)) { it.choices.clear() }
    it.text = text
  })
}

pub fn choose(figure: Figure) { @order.change(it => it.choices.push(figure)) }

pub fn undo_choice() {
  @order.change(it => { _ = it.choices.pop() })
}

pub fn forget_choices() { @order.change(it => it.choices.clear()) }
