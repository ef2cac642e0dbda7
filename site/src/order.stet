// What's saved of an editor's work: her counts, her choices, and what her last slip replaced.
import json { Json }
import ./choice { Choice }
import ./examples { Example }

pub data Earlier { text: Text, choices: List<Choice> }
pub Earlier is Json

// The counts are kept as they were pasted, so that they can be edited again.
pub type Order {
  pub readonly text: Text = Example.flavors.text,
  pub readonly choices: List<Choice> = [],
  pub readonly earlier: Earlier? = none,
}
  // Putting the earlier work back never costs her a choice that she has made since.
  claim @earlier is none or @choices.is_empty()

pub Order is Json

pub fn Order.new() -> Order { Order {} }

pub fn Order.serve(edit self, text: Str, is_same_poll: Bool) {
  claim @text == text
  claim if is_same_poll {
    @choices == old @choices and @earlier == old @earlier
  } else {
    @choices.is_empty() and @earlier == Earlier { text: old @text, choices: old @choices }
  }

  if not is_same_poll { @set_aside() }
  @text = text
}

pub fn Order.choose(edit self, choice: Choice) {
  claim self == Order { text: old @text, choices: old @choices + [choice], earlier: none }

  @earlier = none
  @choices.push(choice)
}

pub fn Order.undo_choice(edit self) {
  claim @text == old @text and @earlier == old @earlier
  claim @choices == (old @choices)[..max((old @choices).size - 1, 0)]

  _ = @choices.pop()
}

// Another tab may have cleared the choices already, and what it set aside then has to stay.
pub fn Order.forget_choices(edit self) {
  claim @text == old @text and @choices.is_empty()
  claim if (old @choices).is_empty() {
    @earlier == old @earlier
  } else {
    @earlier == Earlier { text: old @text, choices: old @choices }
  }

  if not @choices.is_empty() { @set_aside() }
}

fn Order.set_aside(edit self) {
  @earlier = Earlier { text: @text, choices: replace(edit @choices, []) }
}

pub fn Order.put_back(edit self) {
  claim self
    == if old @earlier is some(had) {
      Order { text: had.text, choices: had.choices, earlier: none }
    } else {
      old self
    }

  if @earlier.take() is some(earlier) { (@text, @choices) = (earlier.text, earlier.choices) }
}
