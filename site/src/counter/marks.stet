// What's drawn over the doughnuts while a figure is being looked at.
import ../attention
import ../poll { Figure }
import ../shop
import ./arrow { Arrow }
import ./stage { Point, Stage }

pub view Marks(stage: Stage) {
  if attention.shown is none { return }

  sharing = shop.sharing

  <g class="marks" aria-hidden="true">
    <g class="rounded-up">
      for figure in sharing.poll.figures() key figure {
        if sharing.rounded(figure) != :up { continue }
        <g transform={placed(stage, right_of(stage, figure))}><UpMark/></g>
      }
    </g>
    if attention.alternative is some(alternative) {
      <g class="arrows">
        for at, trade in alternative.trades key trade {
          <Arrow stage={stage} trade={trade} number={at + 1}/>
        }
      </g>
      <g class="changes">
        for figure in alternative.changed key figure {
          gains = alternative.after.sprinkles(figure) > sharing.sprinkles(figure)
          <g class.gains={gains} transform={placed(stage, left_of(stage, figure))}>
            <rect x="-14" y="-10" width="28" height="20" rx="10"/>
            <text>
              if gains { "+1" } else { "−1" }
            </text>
          </g>
        }
      </g>
    }
  </g>
}

fn placed(stage: Stage, at: Point) -> Text {
  "translate({at.pair()}) scale({stage.screen.text_scale})"
}

// A doughnut's marks go on its shoulders, and a total's on either side of its number.
fn right_of(stage: Stage, figure: Figure) -> Point { beside(stage, figure, 0.82, 41.0) }
fn left_of(stage: Stage, figure: Figure) -> Point { beside(stage, figure, -0.88, -27.0) }

fn beside(stage: Stage, figure: Figure, radii: F64, gap: F64) -> Point {
  (center, radius) = (stage.area(figure).center(), stage.radius())
  if figure is :cell(_) {
    return Point { x: center.x + radius * radii, y: center.y - radius * 0.72 }
  }

  Point {
    x: center.x + gap * stage.screen.text_scale,
    y: center.y + 14.0 * stage.screen.text_scale,
  }
}

view UpMark() {
  <circle class="gold" r="9.5"/>
  <path class="triangle" d="M0 -5L5 3.5H-5Z"/>
}

// Both lines always take up their room, so that the doughnuts don't shift under the pointer.
pub view Legend() {
  <div class="legend">
    <p class.away={attention.shown is not none}>
      "Point at or tap any figure to see how it was rounded."
    </p>
    <p class.away={attention.shown is none}>
      <svg viewBox="-11 -11 22 22" width="20" aria-hidden="true"><UpMark/></svg>
      "These were rounded up."
    </p>
  </div>
}
