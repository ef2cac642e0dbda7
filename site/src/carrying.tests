// Choices through drawn sessions of trades, Undo and changes of box, without the page.
import random
import ./choices { Chosen }
import ./gathering { Boxes }
import ./order { Order }
import ./poll { Cell, Poll }
import ./samples { drawn_choice, with_tails }
import ./trays { Grouping }
import ./sharing { Sharing }
import ./trades
import ./words

// What the page shows with some boxes ticked. `listed` has each choice's name and its number.
data Shown { gathered: Gathered, made: List<Wish>, chosen: Chosen, listed: List<(Text, Int)> }

fn Shown.new(pasted: Poll, boxes: Boxes, picks: [Pick]) -> Shown {
  gathered = Gathered(pasted, boxes)
  made = wishes(gathered, picks)
  chosen = choices.replay(Sharing(gathered.poll), made)
  var shown = Shown { gathered, made, chosen, listed: [] }
  shown.listed = choices.standing(chosen, made).map(it => (shown.name(it), shown.number(it)))
  shown
}

fn Shown.of(pasted: Poll, order: Order) -> Shown {
  Shown(pasted, order.work.value.boxes, order.work.value.picks)
}

// The two questions' Others are told apart here whether or not both are shown.
fn Shown.name(self, choice: Choice) -> Text {
  poll = @gathered.poll
  match choice {
    :figure(:row(row)) => "row {poll.rows.answers[row]}"
    :figure(:column(column)) => "column {poll.columns.answers[column]}"
    :figure(figure) => words.name(poll, figure)
    :share(share) => "{words.name(poll, :cell(share.cell()))} {share.group.grouping.name}"
  }
}

fn Shown.number(self, choice: Choice) -> Int {
  match choice {
    :figure(figure) => @chosen.sharing.sprinkles(figure)
    :share(share) => choices.shares(
      @chosen.sharing, share.group, @made,
    )?.split.percents[share.answer] else panic("the group has people")
  }
}

// Returns none if no trade is offered.
fn Shown.wish(self, choice: Choice) -> Wish? {
  var chosen = copy @chosen
  chosen.choose(choice, @made)
}

fn Shown.pick(self, choice: Choice) -> Pick? { Pick.of(@gathered, try @wish(choice)) }

fn Shown.all_choices(self) -> List<Choice> {
  List.filled_by(3 * @gathered.poll.figures().size, at => drawn_choice(@gathered.poll, u8(at)))
}

// A choice of hers is only off the list if it isn't shown, or can't be had along with the list.
fn expect_all_that_fit(shown: Shown, hers: [(Text, Int)]) {
  expect shown.listed == hers.filter(it => shown.listed.has(it))
  for (name, number) in hers.filter(it => not shown.listed.has(it)) {
    choice = shown.all_choices().first_where(it => shown.name(it) == name) else continue
    pick = shown.pick(choice) else continue
    expect pick.percent == number and not pick.reversed.is_empty()
  }
}

const all_boxes: List<Boxes> = [
  Boxes {},
  Boxes { rows: true },
  Boxes { columns: true },
  Boxes { rows: true, columns: true },
]

test "a choice carries over with its number, and one that was reversed never comes back" {
  set_time_limit(120s)
  seed = each(0..40)
  pasted = with_tails(seed)
  var rng = random.new(seed), boxes = Boxes {}, picks = List<Pick>(), hers = List<(Text, Int)>()
  for _ in 0..24 {
    if rng.below(3) == 0 { boxes = all_boxes[rng.below(4)] }
    before = Shown(pasted, boxes, picks)
    choice = before.all_choices()[rng.below(before.all_choices().size)]
    picks = appended(picks, before.pick(choice) else continue, true)
    after = Shown(pasted, boxes, picks)

    // She gets the trades that were offered, and gives up just the choices that those move.
    if choice is :figure(figure) {
      expect trades.alternative(before.chosen.sharing, figure, before.chosen.kept)?.after
        == after.chosen.sharing
    } else {
      expect after.chosen == before.chosen
    }

    moved = before.all_choices().filter(it => before.number(it) != after.number(it))
    gone = before.listed.filter(it => moved.any(other => before.name(other) == it.0))
    new = (after.name(choice), after.number(choice))
    expect moved.has(choice)
      and after.listed == before.listed.filter(it => not gone.has(it)) + [new]
    hers = hers.filter(it => not gone.has(it) and it.0 != new.0) + [new]
    for other in all_boxes {
      listed = Shown(pasted, other, picks).listed
      expect listed == hers.filter(it => listed.has(it))
    }
  }
}

test "all of her list that can be had together carries over to any other boxes" {
  set_time_limit(120s)
  seed = each(0..40)
  (pasted, boxes) = (with_tails(seed), all_boxes[seed % 4])
  var rng = random.new(seed), picks = List<Pick>(), shown = Shown(pasted, boxes, [])
  for _ in 0..24 {
    pick = shown.pick(shown.all_choices()[rng.below(shown.all_choices().size)]) else continue
    picks = appended(picks, pick, true)
    shown = Shown(pasted, boxes, picks)
  }

  for other in all_boxes {
    expect_all_that_fit(Shown(pasted, other, picks), shown.listed)
  }
}

// A choice that she has made, with the boxes that were ticked and the choices that it replaced.
data Made { turn: Int, choice: (Text, Int), boxes: Boxes, replaced: List<Text> }

fn unreplaced(made: [Made]) -> List<Made> {
  var left = List<Made>()
  for later in made {
    left = left.filter(it => not later.replaced.has(it.choice.0)) + [later]
  }

  left
}

// Presses Undo, and keeps `made` in step. Returns the names of any choices that it brings back.
fn undo(edit order: Order, edit made: List<Made>, pasted: Poll) -> List<Text> {
  before = Shown.of(pasted, order)
  listed = choices.standing(before.chosen, before.made)
  last = listed.last() else return []
  order.undo(listed, before.gathered, Sharing(before.gathered.poll))
  had = unreplaced(made)
  at = made.find_last_where(it => it.choice.0 == before.name(last)) else panic("she made it")
  _ = made.remove(at)
  back = unreplaced(made).filter(it => not had.has(it)).map(it => it.choice.0)
  (after, rest) = (Shown.of(pasted, order).listed, before.listed[..listed.size - 1])
  expect after.all(it => rest.has(it) or back.has(it.0))
  if back.is_empty() { expect after == rest }
  back
}

test "with Undo too, a choice is listed again when she changes the boxes back" {
  set_time_limit(120s)
  seed = each(0..60)
  pasted = with_tails(seed)
  var rng = random.new(seed), order = Order(), made = List<Made>(), back = List<Text>()
  for turn in 0..40 {
    match rng.below(6) {
      0 | 1 => {
        question = Grouping.all[rng.below(2)]
        order = order.with_box(question, not order.work.value.boxes.is_ticked(question))
      }
      2 => back += undo(edit order, edit made, pasted)
      else => {
        before = Shown.of(pasted, order)
        choice = before.all_choices()[rng.below(before.all_choices().size)]
        order.choose(before.pick(choice) else continue)
        after = Shown.of(pasted, order)
        gone = before.listed.filter(it => not after.listed.has(it)).map(it => it.0)
        new = (after.name(choice), after.number(choice))
        made.push(Made {
          turn,
          choice: new,
          boxes: order.work.value.boxes,
          replaced: gone + [new.0],
        })
      }
    }

    (hers, listed) = (unreplaced(made), Shown.of(pasted, order).listed)
    expect listed == hers.map(it => it.choice).filter(it => listed.has(it))

    // A choice that Undo has brought back may clash with later ones, and then some have to give
    // way.
    if not back.is_empty() { continue }
    expect hers.all(it => it.boxes != order.work.value.boxes or listed.has(it.choice))
  }
}

// What would be listed if she had never made the choices that she has since reversed. Those that
// she made with these boxes have first call, and the rest follow in her order.
fn with_only(hers: [Made], shown: Shown) -> List<(Text, Int)> {
  afresh = hers.sorted_by(it => it.boxes != shown.gathered.boxes).filter_map(it => {
    choice = try shown.all_choices().first_where(other => shown.name(other) == it.choice.0)
    Wish { choice, percent: it.choice.1, origin: :carried }
  })

  fitted = choices.standing(choices.replay(Sharing(shown.gathered.poll), afresh), afresh)
  hers.map(it => it.choice).filter(it => fitted.any(choice => shown.name(choice) == it.0))
}

// Choices seldom clash unless they're few and close together.
fn Shown.crowded_choices(self, seed: Int) -> List<Choice> {
  @all_choices().filter(choice => match choice {
    :figure(:column(_)) => seed % 3 != 0
    :figure(:row(_)) | :figure(:cell(Cell { row: 0, .. })) => seed % 3 == 2
    :share(share) => seed % 3 == 0 and share.group == Group { grouping: :by_rows, answer: 0 }
    else => false
  })
}

fn Shown.numbers(self) -> List<Int> { @all_choices().map(choice => @number(choice)) }

// Undo has rules of its own, if it has left a choice off or brought back one that clashes.
fn expect_none_in_the_way(shown: Shown, order: Order, hers: [Made]) {
  boxes = shown.gathered.boxes
  own = hers.filter(it => it.boxes == boxes)
  if order.work.value.picks.any(it => it.left_off.has(boxes))
      or with_only(own, shown).size < own.size {
    return
  }

  expect shown.listed == with_only(hers, shown)
}

test "once she changes a box, the list is as if she had never made the choices that she reversed" {
  set_time_limit(120s)
  seed = each(0..300)
  pasted = with_tails(seed)
  var rng = random.new(seed), order = Order(), made = List<Made>()
  var shown = Shown.of(pasted, order), as_left = shown, has_only_ticked = true
  for turn in 0..50 {
    before = copy shown
    match rng.below(6) {
      0 | 1 => {
        question = if rng.below(4) == 0 { Grouping.by_rows } else { Grouping.by_columns }
        order = order.with_box(question, not order.work.value.boxes.is_ticked(question))
        shown = Shown.of(pasted, order)
        has_only_ticked =
          has_only_ticked and as_left.gathered.boxes.is_within(order.work.value.boxes)

        // That ticking a box and clearing it again changes nothing outranks the rest.
        if has_only_ticked and shown.gathered.boxes == as_left.gathered.boxes {
          expect shown.listed == as_left.listed and shown.numbers() == as_left.numbers()
        } else {
          expect_none_in_the_way(shown, order, unreplaced(made))
        }

        continue
      }
      2 => {
        if shown.listed.is_empty() { continue }
        _ = undo(edit order, edit made, pasted)
        shown = Shown.of(pasted, order)
      }
      else => {
        near = shown.crowded_choices(seed)
        choice = near[rng.below(near.size)]
        wish = shown.wish(choice) else continue
        order.choose(Pick.of(shown.gathered, wish))
        shown = Shown.of(pasted, order)
        gone = before.listed.filter(it => not shown.listed.has(it)).map(it => it.0)
        new = (shown.name(choice), shown.number(choice))
        made.push(Made { turn, choice: new, boxes: shown.gathered.boxes, replaced: gone + [new.0] })

        // She gets just what the ticket offered, and Undo would take back just that.
        var undone = copy order, left = copy made
        _ = undo(edit undone, edit left, pasted)
        expect shown.made == before.made + [wish]
        expect wishes(shown.gathered, undone.work.value.picks) == before.made
      }
    }

    (as_left, has_only_ticked) = (shown, true)
  }
}
