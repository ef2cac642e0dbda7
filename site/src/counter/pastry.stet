// Draws a doughnut round the origin.
import ../trays { Doughnut }
import ./recipe

pub view Pastry(doughnut: Doughnut) {
  cell = doughnut.cell

  // On a crowded doughnut the sprinkles are smaller, so that they don't hide each other.
  size = (11.0 / F64(max(doughnut.sprinkles, 11))).sqrt().to_fixed(2)

  <circle class="shadow" r="33.5" cy="4"/>
  <circle class="crust" r="33.5"/>
  <circle class="dough" r="33.5"/>
  if doughnut.is_iced {
    <g transform="rotate({recipe.twist(cell)})">
      <path class="icing" d={recipe.icing_shape} fill={recipe.icing(cell.column)}/>
    </g>
    <path class="shine" d="M-35 -13A37 37 0 0 1 -13 -35"/>
  }
  <g transform="rotate({recipe.twist(cell)})" fill={recipe.sprinkle_color(cell.row)}>
    for at, perch in recipe.perches[..doughnut.sprinkles] key at {
      <g transform="translate({perch.at.pair()}) rotate({perch.degrees}) scale({size})">
        <rect class="sprinkle" x="-6.5" y="-2.6" width="13" height="5.2" rx="2.6"/>
      </g>
    }
  </g>
  <circle class="underside" r="33.5"/>
}
