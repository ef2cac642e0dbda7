// The poll that's being served, and how its sprinkles are shared.
import storage
import ./choice { Choice }
import ./choices
import ./examples { Example }
import ./groups/groups { Group, Shares }
import ./order { Order }
import ./paste/reading
import ./poll { Poll }
import ./sharing { Sharing }

live order = storage.slot("order", Order())

pub live text = @order.value.text
live served = poll_in(@text)
pub live closest = Sharing(@served)

pub live made = choices.numbered(@closest, @order.value.choices)
live chosen = choices.replay(@closest, @made)
pub live sharing = @chosen.sharing
pub live kept_figures = @chosen.kept
pub live kept = choices.standing(@chosen, @made)

pub fn shares(group: Group) -> Shares? { choices.shares(@sharing, group, @made) }

// What her last slip replaced, for as long as it can be put back.
pub live earlier = @order.value.earlier

// Only text that can be read is ever saved, unless someone has changed the browser's storage.
pub fn poll_in(text: Str) -> Poll {
  (reading.read(text) catch _ { return poll_in(Example.flavors.text) }).poll
}

pub fn would_lose_choices(next: Poll) -> Bool {
  not @kept.is_empty() and not choices.carry_over(@served, next)
}

pub fn serve(text: Str) {
  @order.change(it => it.serve(text, choices.carry_over(poll_in(it.text), poll_in(text))))
}

pub fn choose(choice: Choice) { @order.change(it => it.choose(choice)) }

pub fn undo_choice() { @order.change(it => it.undo_choice()) }

pub fn forget_choices() { @order.change(it => it.forget_choices()) }

pub fn put_back() { @order.change(it => it.put_back()) }
