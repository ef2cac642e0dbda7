// The picture of the poll: a fryer, and trays of doughnuts with their totals.
import ../attention
import ../display
import ../shop
import ../trays { Doughnut, Grouping }
import ./flight { Pose, Scene }
import ./fryer { Fryer }
import ./frying
import ./labels { Label }
import ./marks { Marks }
import ./pastry { Pastry }
import ./recipe
import ./stage { Screen, Stage }

var screen = screen_now()

fn screen_now() -> Screen {
  if Window.size().0 < 640 { :phone } else { :wide }
}

task follow_window {
  loop {
    await Window.wait_for(["resize"])
    @screen = screen_now()
  }
}

live scene = Scene(shop.sharing.poll, @screen, frying.progress)
live stage = @scene.stage()
live doughnuts = trays.doughnuts(shop.sharing)

pub view Counter() {
  size = @scene.size()

  if @stage.width > @screen.width {
    <p class="more">"Each tray has {@stage.places} doughnuts. Scroll sideways for the rest →"</p>
  }
  <div class="scroller">
    <svg
      class="counter"
      class.frying={frying.is_frying}
      viewBox="0 0 {size.x} {size.y}"
      style.width="{100.0 * size.x / @screen.width}%"
      role="group"
      aria-label="Doughnuts"
    >
      <Fryer screen={@screen}/>
      <g opacity={@scene.tray_opacity()}>
        <Trays stage={@stage}/>
        <Labels/>
      </g>
      for doughnut in @doughnuts {
        <Posed doughnut={doughnut} pose={@scene.pose(doughnut.cell)}/>
      }
      if not frying.is_frying { <Marks stage={@stage}/> }
    </svg>
  </div>
}

view Trays(stage: Stage) {
  for tray in 1..=stage.trays {
    area = stage.tray(tray)
    <rect class="tray" x={area.x} y={area.y} width={area.width} height={area.height} rx="16"/>
  }
}

view Posed(doughnut: Doughnut, pose: Pose) {
  scale = pose.radius / recipe.radius
  is_bystander = attention.alternative is some(it) and not it.changed.has(:cell(doughnut.cell))

  // A doughnut is still thick when it's edge on.
  squash = 0.25 + 0.75 * pose.facing.abs()

  <g
    class="doughnut"
    class.bystander={is_bystander}
    class.upside-down={pose.facing < 0.0}
    data-row={doughnut.cell.row}
    data-column={doughnut.cell.column}
    transform="translate({pose.at.pair()}) scale({scale.to_fixed(3)} {(scale * squash).to_fixed(3)})"
  >
    <Pastry doughnut={doughnut}/>
  </g>
}

view Labels() {
  for figure in shop.sharing.poll.figures() key figure {
    <Label sharing={shop.sharing} figure={figure} stage={@stage}/>
  }
}

pub view GroupingButtons() {
  <div class="grouping">
    <span id="group-by">"Group by"</span>
    <div class="segmented" role="group" aria-labelledby="group-by">
      for grouping in Grouping.all {
        <button aria-pressed={grouping == display.grouping} on.click={frying.regroup(grouping)}>
          {grouping.down(shop.sharing.poll).title}
        </button>
      }
    </div>
  </div>
}
