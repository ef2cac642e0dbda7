// The form that counts are pasted into. The counter only changes once they're served.
import icons { Icon }
import widgets/dialog
import ../examples { Example }
import ../shop
import ../words
import ./note { Note }
import ./problems { Problem }
import ./reading { Reading }

var is_open = false

// What's been typed and not yet served. It starts empty, so that a paste doesn't land in the middle
// of other counts. It's kept if the form is closed, which is easily done by accident.
var draft = ""

type Outcome = ready(Reading) | refused(Problem)

live outcome: Outcome = :ready(reading.read(@draft)) catch problem { :refused(problem) }

pub fn open_with(pasted: Str) {
  @draft = pasted
  @is_open = true
}

fn submit() {
  if @outcome is not :ready(_) { return }
  shop.serve(@draft)
  @draft = ""
  @is_open = false
}

pub view OrderButton() {
  <button class="primary" on.click={@is_open = true}>
    <Icon name={icons.clipboard_paste}/>"Paste your counts"
  </button>
}

pub view OrderForm() {
  if not @is_open { return }
  <dialog.Dialog class="order-form" aria-labelledby="order-title" on.close={@is_open = false}>
    <form on.submit={submit()}>
      <h2 id="order-title">"Paste your counts"</h2>
      <p class="hint">
        "Copy a table from a spreadsheet, or type it with commas. Its top left corner can name the two "
        "questions, as in “Age / Flavor”. Nothing leaves this browser."
      </p>
      <textarea
        id="counts"
        aria-label="Counts"
        aria-describedby="outcome"
        wrap="off"
        spellcheck="false"
        autofocus
        placeholder="Age / Flavor, Glazed, Chocolate\nUnder 25, 58, 82\n25 and up, 286, 230"
        value={edit @draft}
      ></textarea>
      <div class="examples">
        <span>"Or start from"</span>
        <button type="button" class="small" on.click={@draft = shop.text}>
          "What's on the counter"
        </button>
        for example in Example.all {
          <button type="button" class="small" on.click={@draft = example.text}>
            {example.title}
          </button>
        }
        <button type="button" class="small ghost" on.click={clear()}>"Clear"</button>
      </div>
      <div id="outcome" role="status"><Report outcome={@outcome}/></div>
      <footer>
        <button type="button" on.click={@is_open = false}>"Close"</button>
        <button class="primary" disabled={@outcome is not :ready(_)}>"Serve the doughnuts"</button>
      </footer>
    </form>
  </dialog.Dialog>
}

fn clear() {
  @draft = ""
  Window.focus("counts")
}

view Report(outcome: Outcome) {
  match outcome {
    :refused(problem) => <p class.problem={problem != :nothing}>{problem.sentence()}</p>
    :ready(found) => <Summary found={found}/>
  }
}

const clears_choices = Note {
  text: "This isn't the poll on the counter, so serving it clears your choices.",
}

view Summary(found: Reading) {
  poll = found.poll
  notes = found.notes + if shop.would_lose_choices(poll) { [clears_choices] } else { [] }
  warnings = notes.filter(note => not note.is_harmless)

  <p class="headline" class.ready={warnings.is_empty()}>
    "{words.people(poll.total())}, in {poll.height().with_noun("row")} and {poll.width().with_noun("column")}."
  </p>
  for at, note in warnings key at {
    <p class="caution">
      <Icon name={icons.triangle_alert}/><span><b>"Warning: "</b>{note.text}</span>
    </p>
  }
  for at, note in notes.filter(note => note.is_harmless) key at { <p class="note">{note.text}</p> }
}
