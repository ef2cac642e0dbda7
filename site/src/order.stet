// All that's saved: her work on the poll that's being served, and the work that her last slip
// replaced. A slip is serving another poll, or going back to the closest.
import format
import json { Json }
import ./choice { Choice }
import ./examples { Example }
import ./gathering { Boxes, Gathered }
import ./picks { Pick, appended, as_chosen, with_marks_within }
import ./sharing { Sharing }
import ./trays { Grouping }
import ./undo { undone }
import ./unnumbered { Unnumbered }

// The counts are kept as they were pasted, so that they can be edited again. Any choices in the
// oldest form come before `picks`.
pub type Work {
  pub readonly text: Text = Example.flavors.text,
  pub readonly unnumbered: List<Unnumbered> = [],
  pub readonly picks: List<Pick> = [],
  pub readonly boxes: Boxes = Boxes {},
}
  // A choice is only left off until she changes the box back.
  claim are_left_off_within(@picks, @boxes)
  // Nor does a run stay open once one of its boxes is cleared.
  claim are_open_within(@picks, @boxes)

pub Work is Json { unnumbered as "choices" }

fn are_left_off_within(picks: [Pick], ticked: Boxes) -> Bool {
  picks.all(pick => pick.left_off.all(boxes => boxes.is_within(ticked)))
}

fn are_open_within(picks: [Pick], ticked: Boxes) -> Bool {
  picks.all(pick => not pick.is_in_open_run or pick.boxes.is_within(ticked))
}

pub fn Work.has_choices(self) -> Bool {
  claim result == (self != Work { text: @text, boxes: @boxes })

  not @unnumbered.is_empty() or not @picks.is_empty()
}

// The fields of `work` are saved beside `set_aside`, and not in an object of their own.
pub type Order {
  pub readonly work: format.Flat<Work> = format.Flat(Work {}),
  pub readonly set_aside: Work? = none,
}
  // Putting her work back never costs her a choice that she has made since.
  claim @set_aside is none or not @work.value.has_choices()

pub Order is Json { set_aside as "earlier" }

pub fn Order.new() -> Order { Order {} }

spec fn Order.with_work(self, work: Work) -> Order { Order { ..self, work: format.Flat(work) } }

pub fn Order.serve(edit self, text: Str, is_same_poll: Bool) {
  spec had = old @work.value
  claim @work.value.text == text
  claim if is_same_poll {
    self == (old self).with_work(Work { ..had, text: @work.value.text })
  } else {
    @set_aside == had and not @work.value.has_choices() and @work.value.boxes == Boxes {}
  }

  if not is_same_poll { @set_aside = replace(edit @work.value, Work {}) }
  @work.value.text = text
}

pub fn Order.with_box(take self, question: Grouping, is_ticked: Bool) -> Order {
  spec had = old @work.value
  claim result.set_aside == @set_aside
  claim (result.work.value.text, result.work.value.unnumbered) == (had.text, had.unnumbered)
  claim as_chosen(result.work.value.picks) == as_chosen(had.picks)
  claim every box: Grouping {
    result.work.value.boxes.is_ticked(box)
      == if box == question { is_ticked } else { had.boxes.is_ticked(box) }
  }

  boxes = @work.value.boxes.with_box(question, is_ticked)
  picks = with_marks_within(@work.value.picks, boxes)
  Order { ..self, work: format.Flat(Work { ..@work.value, boxes, picks }) }
}

// All that's shown follows from the order, so this brings back every figure and choice.
pub proof fn ticking_and_clearing_changes_nothing(order: Order, question: Grouping) {
  require not order.work.value.boxes.is_ticked(question)
  claim order.with_box(question, true).with_box(question, false) == order
}

pub fn Order.choose(edit self, pick: Pick) {
  require pick.left_off.is_empty()

  spec had = old @work.value
  claim @set_aside is none and @work.value == Work { ..had, picks: @work.value.picks }
  claim as_chosen(@work.value.picks) == as_chosen(had.picks) + as_chosen([pick])
  claim @work.value.picks == appended(had.picks, pick, pick.boxes.is_within(had.boxes))

  @set_aside = none
  edit work = @work.value
  work.picks = appended(work.picks, pick, pick.boxes.is_within(work.boxes))
}

// Choices in the oldest form give way to `numbered`, which are the same ones as picks.
pub fn Order.give_numbers(edit self, numbered: [Pick]) {
  require numbered.all(pick => pick.left_off.is_empty() and not pick.is_in_open_run)

  spec had = old @work.value
  claim self
    == if had.unnumbered.is_empty() {
      old self
    } else {
      (old self).with_work(Work { ..had, unnumbered: [], picks: numbered + had.picks })
    }

  edit work = @work.value
  if work.unnumbered.is_empty() { return }
  (work.unnumbered, work.picks) = ([], numbered + work.picks)
}

// Another tab may have just cleared a box that's still ticked in `gathered`.
pub fn Order.undo(edit self, listed: [Choice], gathered: Gathered, closest: Sharing) {
  spec had = old @work.value
  claim self == (old self).with_work(Work { ..had, picks: @work.value.picks })
  claim as_chosen(@work.value.picks) == as_chosen(undone(had.picks, listed, gathered, closest))

  edit work = @work.value
  work.picks = with_marks_within(undone(work.picks, listed, gathered, closest), work.boxes)
}

// Another tab may have cleared the choices already, and what it set aside then has to stay.
pub fn Order.forget_choices(edit self) {
  spec had = old @work.value
  claim @work.value == Work { text: had.text, boxes: had.boxes }
  claim if had.has_choices() { @set_aside == had } else { self == old self }

  if not @work.value.has_choices() { return }
  cleared = Work { text: @work.value.text, boxes: @work.value.boxes }
  @set_aside = replace(edit @work.value, cleared)
}

pub fn Order.put_back(edit self) {
  claim @set_aside is none and @work.value == ((old @set_aside) else old @work.value)

  @work.value = @set_aside.take() else return
}
