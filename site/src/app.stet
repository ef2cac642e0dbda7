import ./attention
import ./counter/counter { Counter, GroupingButtons }
import ./counter/marks { Legend }
import ./ticket/ticket { Ticket }

view Page() {
  <div class="shopfront light" on.keydown.escape={attention.clear()}>
    <div class="awning"></div>
    <header>
      <hgroup>
        <h1>"A Hundred Honest Sprinkles"</h1>
        <p>"Round a poll so that every subtotal still works. Each sprinkle is one percent."</p>
      </hgroup>
    </header>
    <main>
      <section class="case" aria-label="The counter">
        <header><GroupingButtons/><Legend/></header>
        <Counter/>
      </section>
      <Ticket/>
    </main>
  </div>
}
