// The poll that's being served, and how its sprinkles are shared.
import storage
import ./carrying
import ./choice { Choice }
import ./choices
import ./examples { Example }
import ./gathering { Boxes, Gathered }
import ./groups/groups { Group, Shares }
import ./order { Order }
import ./paste/reading
import ./picks { Pick }
import ./poll { Poll }
import ./sharing { Sharing }
import ./trays { Grouping }
import ./unnumbered

live order = storage.slot("order", Order())

live work = @order.value.work.value
pub live text = @work.text
pub live served = poll_in(@text)
live ticked = @work.boxes
pub live gathered = Gathered(@served, @ticked)

// This outlasts a ticked box, so that clearing the box needs no new search.
live closest_as_pasted = Sharing(@served)

pub live closest = if @gathered.boxes == Boxes {} {
  @closest_as_pasted
} else {
  Sharing(@gathered.poll)
}

// Choices in the oldest form are numbered once, and not again at each trade.
live oldest = @work.unnumbered

live numbered: List<Pick> = if @oldest.is_empty() {
  []
} else {
  unnumbered.as_picks(@closest_as_pasted, @oldest)
}

live all_picks = @numbered + @work.picks
pub live made = carrying.wishes(@gathered, @all_picks)
live chosen = choices.replay(@closest, @made)
pub live sharing = @chosen.sharing
pub live kept_figures = @chosen.kept
pub live kept = choices.standing(@chosen, @made)

pub fn shares(group: Group) -> Shares? { choices.shares(@sharing, group, @made) }

// What her last slip replaced, for as long as it can be put back.
pub live set_aside = @order.value.set_aside

// Only text that can be read is ever saved, unless someone has changed the browser's storage.
pub fn poll_in(text: Str) -> Poll {
  (reading.read(text) catch _ { return poll_in(Example.flavors.text) }).poll
}

// She would lose those that are off the list too.
pub fn would_lose_choices(next: Poll) -> Bool {
  not @all_picks.is_empty() and not @served.is_same_poll(next)
}

pub fn serve(text: Str) {
  @order.change(it => it.serve(text, poll_in(it.work.value.text).is_same_poll(poll_in(text))))
}

pub fn can_gather(question: Grouping) -> Bool {
  not gathering.gatherable(@served, question).is_empty()
}

pub fn set_box(question: Grouping, is_ticked: Bool) {
  @order.change(it => it = it.with_box(question, is_ticked))
}

// A tab that's behind saves the number that it offered, under the names that it showed. If another
// has served a new poll, those mean nothing, so the trade is made on that.
pub fn choose(choice: Choice) {
  (seen, offered) = (@served, pick_for(choice))
  @order.read_again()
  pick = (if seen.is_same_poll(@served) { offered } else { pick_for(choice) }) else return
  @order.change(it => it.choose(pick))
}

fn pick_for(choice: Choice) -> Pick? {
  var after = copy @chosen
  Pick.of(@gathered, try after.choose(choice, @made))
}

pub fn undo_choice() {
  @order.read_again()
  if @kept.is_empty() { return }
  (with_numbers, listed, shown, first) = (@numbered, @kept, @gathered, @closest)
  @order.change(it => {
    // The choices that are left have to keep their numbers.
    it.give_numbers(with_numbers)
    it.undo(listed, shown, first)
  })
}

pub fn forget_choices() { @order.change(it => it.forget_choices()) }

pub fn put_back() { @order.change(it => it.put_back()) }
