// Looking at a poll, in any way, leaves it as it was served.
import test_tabs { BrowserTab, css, wait }
import ./poll { Cell }
import ./reading_back { label, open_saved, sprinkles }
import ./samples { MediumPoll, as_choices, drawn_figure, drawn_figures, traded }
import ./saved_forms { SavedForm }
import ./sharing { Sharing }
import ./words

with test_tabs

type Look = by_row | by_column | point(u8) | hold(u8) | arrow_key | escape | short_wait | long_wait
type Looks = List<Look> where it.size <= 8

fn expect_served(tab: BrowserTab, served: Sharing) {
  poll = served.poll
  expect sprinkles(tab, poll.height(), poll.width()) == List.filled_by(poll.height(), row => {
    List.filled_by(poll.width(), column => served.sprinkles(:cell(Cell { row, column })))
  })

  expect tab.texts(css(".label .number"))
    == poll.figures().map(it => "{served.sprinkles(it)}{if it is :cell(_) { "" } else { "%" }}")
}

test "regrouping and pointing move no sprinkle, and save nothing" (
  drawn: MediumPoll,
  draws: [u8; 2],
  form: SavedForm,
  looks: Looks,
) {
  poll = drawn.poll()
  made = drawn_figures(poll, draws)
  served = traded(Sharing(poll), made).sharing
  tab = open_saved(poll, as_choices(made), form: form)
  saved = tab.stored(:local, "order")
  for look in looks + [:by_column, :long_wait] {
    match look {
      :by_row => tab.click(css(".grouping button", text: "Row"))
      :by_column => tab.click(css(".grouping button", text: "Column"))
      :point(draw) => tab.hover(label(words.name(poll, drawn_figure(poll, draw))))
      :hold(draw) => tab.click(label(words.name(poll, drawn_figure(poll, draw))))
      :arrow_key => tab.press_in(label("Everyone"), "right")
      :escape => tab.press("escape")
      :short_wait => wait(700ms)
      :long_wait => wait(3s)
    }

    expect_served(tab, served)
    expect tab.stored(:local, "order") == saved
  }

  expect tab.count(css(".tray")) == poll.width() and tab.count(css(".frying")) == 0
}
