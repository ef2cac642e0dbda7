// The picture of the poll: trays of doughnuts, with their totals.
import ../shop
import ../trays
import ./labels { Label }
import ./pastry { Pastry }
import ./recipe
import ./stage { Stage }

pub view Counter() {
  live stage = Stage(shop.sharing.poll, :by_rows, :wide)

  <svg
    class="counter"
    viewBox="0 0 {@stage.width} {@stage.height()}"
    role="group"
    aria-label="Doughnuts"
  >
    for tray in 1..=@stage.trays {
      area = @stage.tray(tray)
      <rect class="tray" x={area.x} y={area.y} width={area.width} height={area.height} rx="16"/>
    }
    for doughnut in trays.doughnuts(shop.sharing) {
      center = @stage.area(:cell(doughnut.cell)).center()
      <g
        class="doughnut"
        transform="translate({center.x} {center.y}) scale({@stage.radius() / recipe.radius})"
      >
        <Pastry doughnut={doughnut}/>
      </g>
    }
    for figure in shop.sharing.poll.figures() key figure {
      <Label sharing={shop.sharing} figure={figure} stage={@stage}/>
    }
  </svg>
}
