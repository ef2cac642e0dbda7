import widgets/toasts
import ./attention
import ./counter/counter { Counter, GroupingButtons }
import ./counter/marks { Legend }
import ./newsletter/newsletter { Newsletter }
import ./paste/order_form { OrderButton, OrderForm }
import ./ticket/ticket { Ticket }

view Page() {
  <div class="shopfront light" on.keydown.escape={attention.clear()} on.paste={hear_paste(event)}>
    <div class="awning"></div>
    <header>
      <hgroup>
        <h1>"A Hundred Honest Sprinkles"</h1>
        <p>"Round a poll so that every subtotal still works. Each sprinkle is one percent."</p>
      </hgroup>
      <OrderButton/>
    </header>
    <main>
      <section class="case" aria-label="The counter">
        <header><GroupingButtons/><Legend/></header>
        <Counter/>
      </section>
      <Ticket/>
      <Newsletter/>
    </main>
    <OrderForm/>
    <toasts.ToastList/>
  </div>
}

fn hear_paste(event: TextEvent) {
  if event.in_text_field or event.text.is_blank() { return }
  event.prevent_default()
  order_form.open_with(event.text)
}
