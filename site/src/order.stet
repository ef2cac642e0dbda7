// What's saved of an editor's work: her counts, her boxes, her choices, and what her last slip
// replaced.
import json { Json }
import ./choice { Choice }
import ./examples { Example }
import ./gathering { Boxes, Gathered }
import ./picks { Pick, appended, as_chosen, with_marks_within }
import ./sharing { Sharing }
import ./trays { Grouping }
import ./undo { undone }

pub data Earlier {
  text: Text,
  choices: List<Choice>,
  picks: List<Pick> = [],
  boxes: Boxes = Boxes {},
}

pub Earlier is Json

// The counts are kept as they were pasted, so that they can be edited again. `choices` are those
// that an earlier page saved, with no numbers, and they come before `picks`.
pub type Order {
  pub readonly text: Text = Example.flavors.text,
  pub readonly choices: List<Choice> = [],
  pub readonly picks: List<Pick> = [],
  pub readonly boxes: Boxes = Boxes {},
  pub readonly earlier: Earlier? = none,
}
  // Putting the earlier work back never costs her a choice that she has made since.
  claim @earlier is none or @choices.is_empty() and @picks.is_empty()
  // A choice is only left off until she changes the box back.
  claim are_left_off_within(@picks, @boxes)
  claim if @earlier is some(had) { are_left_off_within(had.picks, had.boxes) }
  // Nor does a run stay open once one of its boxes is cleared.
  claim are_open_within(@picks, @boxes)
  claim if @earlier is some(had) { are_open_within(had.picks, had.boxes) }

fn are_left_off_within(picks: [Pick], ticked: Boxes) -> Bool {
  picks.all(pick => pick.left_off.all(boxes => boxes.is_within(ticked)))
}

fn are_open_within(picks: [Pick], ticked: Boxes) -> Bool {
  picks.all(pick => not pick.is_in_open_run or pick.boxes.is_within(ticked))
}

pub Order is Json

pub fn Order.new() -> Order { Order {} }

spec fn Order.is_set_aside_in(self, later: Order) -> Bool {
  later.choices.is_empty()
    and later.picks.is_empty()
    and later.earlier == Earlier { text: @text, choices: @choices, picks: @picks, boxes: @boxes }
}

pub fn Order.serve(edit self, text: Str, is_same_poll: Bool) {
  claim @text == text
  claim if is_same_poll {
    self == Order { ..old self, text: @text }
  } else {
    (old self).is_set_aside_in(self) and not @boxes.rows and not @boxes.columns
  }

  if not is_same_poll {
    @set_aside()
    @boxes = Boxes {}
  }

  @text = text
}

pub fn Order.with_box(take self, question: Grouping, is_ticked: Bool) -> Order {
  claim (result.text, result.choices, result.earlier) == (@text, @choices, @earlier)
  claim as_chosen(result.picks) == as_chosen(@picks)
  claim every box: Grouping {
    result.boxes.is_ticked(box) == if box == question { is_ticked } else { @boxes.is_ticked(box) }
  }

  boxes = @boxes.with_box(question, is_ticked)
  Order { ..self, boxes, picks: with_marks_within(@picks, boxes) }
}

// All that's shown follows from the order, so this brings back every figure and choice.
pub proof fn ticking_and_clearing_changes_nothing(order: Order, question: Grouping) {
  require not order.boxes.is_ticked(question)
  claim order.with_box(question, true).with_box(question, false) == order
}

pub fn Order.choose(edit self, pick: Pick) {
  require pick.left_off.is_empty()
  claim self == Order { ..old self, picks: @picks, earlier: none }
  claim as_chosen(@picks) == as_chosen(old @picks) + as_chosen([pick])
  claim @picks == appended(old @picks, pick, pick.boxes.is_within(@boxes))

  @earlier = none
  @picks = appended(@picks, pick, pick.boxes.is_within(@boxes))
}

// `choices` give way to `numbered`, which are the same choices with their numbers.
pub fn Order.give_numbers(edit self, numbered: [Pick]) {
  require numbered.all(pick => pick.left_off.is_empty() and not pick.is_in_open_run)
  claim self
    == if (old @choices).is_empty() {
      old self
    } else {
      Order { ..old self, choices: [], picks: numbered + old @picks }
    }

  if not @choices.is_empty() { (@choices, @picks) = ([], numbered + @picks) }
}

// Another tab may have just cleared a box that's still ticked in `gathered`.
pub fn Order.undo(edit self, listed: [Choice], gathered: Gathered, closest: Sharing) {
  claim self == Order { ..old self, picks: @picks }
  claim as_chosen(@picks) == as_chosen(undone(old @picks, listed, gathered, closest))

  @picks = with_marks_within(undone(@picks, listed, gathered, closest), @boxes)
}

// Another tab may have cleared the choices already, and what it set aside then has to stay.
pub fn Order.forget_choices(edit self) {
  claim @text == old @text and @boxes == old @boxes
  claim if (old @choices).is_empty() and (old @picks).is_empty() {
    self == old self
  } else {
    (old self).is_set_aside_in(self)
  }

  if not @choices.is_empty() or not @picks.is_empty() { @set_aside() }
}

fn Order.set_aside(edit self) {
  @earlier = Earlier {
    text: @text,
    choices: replace(edit @choices, []),
    picks: replace(edit @picks, []),
    boxes: @boxes,
  }
}

pub fn Order.put_back(edit self) {
  claim self
    == if old @earlier is some(had) {
      Order {
        text: had.text,
        choices: had.choices,
        picks: had.picks,
        boxes: had.boxes,
        earlier: none,
      }
    } else {
      old self
    }

  Earlier { text, choices, picks, boxes } = @earlier.take() else return
  (@text, @choices, @picks, @boxes) = (text, choices, picks, boxes)
}
