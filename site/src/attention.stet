// Which figure is being looked at. Pointing at one shows it for the moment, and a click holds it.
import ./poll { Figure }
import ./shop
import ./trades { Alternative }

var pointed: Figure? = none
pub var held: Figure? = none

pub live shown: Figure? = {
  figure = if @pointed is none { @held } else { @pointed }
  if figure is some(it) and shop.sharing.poll.has(it) { it } else { none }
}

// What it would take to round that figure the other way.
pub live alternative: Alternative? = if @shown is some(figure) {
  trades.alternative(shop.sharing, figure, shop.kept_figures)
} else {
  none
}

// A figure means something else in another poll.
task forget_old_poll {
  restart on shop.text

  clear()
}

pub fn point_at(figure: Figure) { @pointed = figure }

pub fn leave(figure: Figure) {
  if @pointed == figure { @pointed = none }
}

pub fn toggle_hold(figure: Figure) {
  @held = if @held == figure { none } else { figure }
}

pub fn clear() {
  @pointed = none
  @held = none
}
