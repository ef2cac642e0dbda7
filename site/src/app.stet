import ./counter/counter { Counter, GroupingButtons }

view Page() {
  <div class="shopfront light">
    <div class="awning"></div>
    <header>
      <hgroup>
        <h1>"A Hundred Honest Sprinkles"</h1>
        <p>"Round a poll so that every subtotal still works. Each sprinkle is one percent."</p>
      </hgroup>
    </header>
    <main>
      <section class="case" aria-label="The counter">
        <header><GroupingButtons/></header>
        <Counter/>
      </section>
    </main>
  </div>
}
