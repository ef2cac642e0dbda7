// One trade: an arrow from the giver to the taker, with a spark that slides along it.
import ../trades { Trade }
import ./stage { Point, Stage }

pub view Arrow(stage: Stage, trade: Trade, number: Int) {
  giver = stage.area(:cell(trade.giver)).center()
  taker = stage.area(:cell(trade.taker)).center()
  bend = bend_between(giver, taker, stage.radius())

  // The ends lie on the icing, so that an arrow has some length even between neighbors.
  from = giver.toward(bend, 0.62 * stage.radius() / giver.distance_to(bend))
  to = taker.toward(bend, 0.62 * stage.radius() / taker.distance_to(bend))
  path = "M{from.pair()}Q{bend.pair()} {to.pair()}"
  middle = from.toward(to, 0.5).toward(bend, 0.5)
  degrees = (to.y - bend.y).atan2(to.x - bend.x).to_degrees()
  scale = stage.screen.text_scale

  <g>
    <path class="halo" d={path} stroke-width={8.0 * scale}/>
    <path class="shaft" d={path} stroke-width={3.5 * scale}/>
    <path class="spark" d={path} pathLength="100" stroke-width={10.0 * scale}/>
    <path
      class="head"
      d="M5 0L-9 7V-7Z"
      transform="translate({to.pair()}) rotate({degrees}) scale({scale})"
    />
    <g class="order" transform="translate({middle.pair()}) scale({scale})">
      <circle r="10"/>
      <text>"{number}"</text>
    </g>
  </g>
}

// The arrow bows to one side, to pass beside any doughnuts that lie between its ends.
fn bend_between(from: Point, to: Point, radius: F64) -> Point {
  length = from.distance_to(to)
  bow = min(radius * 1.6, radius * 0.9 + length * 0.14) / length
  middle = from.toward(to, 0.5)
  side = if to.x < from.x or (to.x == from.x and to.y > from.y) { -1.0 } else { 1.0 }
  Point { x: middle.x - (to.y - from.y) * bow * side, y: middle.y + (to.x - from.x) * bow * side }
}
