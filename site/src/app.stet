import widgets/toasts
import ./attention
import ./counter/boxes { GatheringBoxes }
import ./counter/counter { Counter, GroupingButtons }
import ./counter/marks { Legend }
import ./newsletter/newsletter { Newsletter }
import ./paste/order_form { OrderButton, OrderForm }
import ./shop
import ./ticket/decisions
import ./ticket/ticket { GroupTicket, Ticket }

// What's served follows from the saved order, and only the form, the boxes and the ticket's buttons
// can change that. So regrouping, pointing and copying all leave every sprinkle where it is.
claim never uses Storage.set except [
  shop.serve,
  shop.set_box,
  shop.choose,
  shop.undo_choice,
  shop.forget_choices,
  shop.put_back,
]

claim never uses shop.serve except [order_form.OrderForm]
claim never uses shop.set_box except [boxes.GatheringBoxes]
claim never uses shop.choose except [decisions.Offer]
claim never uses shop.undo_choice except [decisions.Decisions]
claim never uses shop.forget_choices except [decisions.Decisions]
claim never uses shop.put_back except [decisions.WayBack]

view Page() {
  <div class="shopfront light" on.keydown.escape={attention.clear()} on.paste={hear_paste(event)}>
    <div class="awning"></div>
    <header>
      <hgroup>
        <h1>"A Hundred Honest Sprinkles"</h1>
        <p>"Round a poll so that every subtotal still works. Each sprinkle is one percent."</p>
      </hgroup>
      <OrderButton/>
    </header>
    <main>
      <section class="case" aria-label="The counter">
        <header><GroupingButtons/><Legend/></header>
        <GatheringBoxes/>
        <Counter/>
      </section>
      <Ticket/>
      <Newsletter/>
      <GroupTicket/>
    </main>
    <OrderForm/>
    <toasts.ToastList/>
  </div>
}

fn hear_paste(event: TextEvent) {
  if event.in_text_field or event.text.is_blank() { return }
  event.prevent_default()
  order_form.open_with(event.text)
}
