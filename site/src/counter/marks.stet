// What's drawn over the doughnuts while a figure is being looked at.
import ../attention
import ../poll { Figure }
import ../shop
import ./stage { Point, Stage }

pub view Marks(stage: Stage) {
  if attention.shown is none { return }

  sharing = shop.sharing

  <g class="marks rounded-up" aria-hidden="true">
    for figure in sharing.poll.figures() key figure {
      if sharing.rounded(figure) != :up { continue }
      at = shoulder(stage, figure)
      <g transform="translate({at.x} {at.y}) scale({mark_scale(stage)})"><UpMark/></g>
    }
  </g>
}

fn mark_scale(stage: Stage) -> F64 {
  if stage.screen == :phone { 0.72 } else { 1.0 }
}

// A mark goes at the top right of a doughnut, or just after a total.
fn shoulder(stage: Stage, figure: Figure) -> Point {
  center = stage.area(figure).center()
  if figure is :cell(_) {
    Point { x: center.x + stage.radius() * 0.82, y: center.y - stage.radius() * 0.72 }
  } else {
    Point { x: center.x + 42.0 * mark_scale(stage), y: center.y + 11.0 }
  }
}

view UpMark() {
  <circle class="gold" r="9.5"/>
  <path class="triangle" d="M0 -5L5 3.5H-5Z"/>
}

pub view Legend() {
  <p class="legend">
    if attention.shown is none {
      "Point at a doughnut or a total to see how it was rounded."
    } else {
      <svg viewBox="-11 -11 22 22" width="20" aria-hidden="true"><UpMark/></svg>
      "These were rounded up."
    }
  </p>
}
