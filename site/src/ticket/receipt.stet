// Sets the sums that ordinary rounding would give beside the sharing's own.
import ../audit { Audit, ordinary_percent }
import ../sharing { Sharing }
import ../words

pub view Receipt(sharing: Sharing) {
  poll = sharing.poll
  ordinary = Audit.of(poll, figure => ordinary_percent(poll, figure))
  honest = Audit.of(poll, figure => sharing.sprinkles(figure))

  <h2>"{words.people(poll.total())}, 100 sprinkles"</h2>
  <p class="summary">
    if ordinary.adds_up() {
      "You're in luck: this poll adds up even if each figure is rounded by itself."
    } else {
      "Round each figure by itself, and a reader with a pencil will catch you out."
    }
  </p>
  <div class="captions" aria-hidden="true"><span>"One by one"</span><span>"Here"</span></div>
  <dl>
    <Sum name="Sum of the cells" ordinary={ordinary.cells} honest={honest.cells} wanted={100}/>
    <Sum
      name="Sum by {poll.rows.title}"
      ordinary={ordinary.rows}
      honest={honest.rows}
      wanted={100}
    />
    <Sum
      name="Sum by {poll.columns.title}"
      ordinary={ordinary.columns}
      honest={honest.columns}
      wanted={100}
    />
    <Sum
      name="Mismatched subtotals"
      ordinary={ordinary.mismatches.size}
      honest={honest.mismatches.size}
      wanted={0}
    />
  </dl>
  <p class="promise">
    "Every cell and every total here is its true percentage, rounded either down or up."
  </p>
}

view Sum(name: Str, ordinary: Int, honest: Int, wanted: Int) {
  <div>
    <dt>{name}</dt>
    <dd class="ordinary" class.wrong={ordinary != wanted}>
      <span class="sr-only">"One by one: "</span><b>"{ordinary}"</b>
    </dd>
    <dd class="honest"><span class="sr-only">"Here: "</span><b>"{honest}"</b></dd>
  </div>
}
