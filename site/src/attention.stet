// Which figure is being looked at. Pointing at one shows it for the moment, and a click holds it.
import ./choice { Choice }
import ./display
import ./groups/groups { Share }
import ./poll { Figure }
import ./shop
import ./trades { Alternative }

// The table of each group's shares has some of the counter's totals too.
pub type Target = figure(Figure) | in_groups(Choice)

var pointed: Target? = none
pub var held: Target? = none

live current = if @pointed is none { @held } else { @pointed }
pub live is_in_groups = @current is some(:in_groups(_))
pub live is_held = @held is not none and @current == @held

pub live shown: Figure? = match @current {
  some(:figure(figure) | :in_groups(:figure(figure))) if shop.sharing.poll.has(figure) => figure
  else => none
}

pub live shown_share: Share? = match @current {
  some(:in_groups(:share(share))) if share.is_in(shop.sharing.poll) => share
  else => none
}

// What it would take to round that figure the other way.
pub live alternative: Alternative? = if @shown is some(figure) {
  trades.alternative(shop.sharing, figure, shop.kept_figures)
} else {
  none
}

// A figure means something else in another poll, or once a box has changed.
task forget_old_poll {
  restart on shop.text, shop.gathered.boxes

  clear()
}

// What was being looked at in the table of groups is no longer there.
task leave_old_groups {
  restart on display.base, display.grouping

  if @pointed is some(:in_groups(_)) { @pointed = none }
  if @held is some(:in_groups(_)) { @held = none }
}

pub fn point_at(target: Target) { @pointed = target }

pub fn leave(target: Target) {
  if @pointed == target { @pointed = none }
}

pub fn toggle_hold(target: Target) {
  @held = if @held == target { none } else { target }
}

pub fn clear() {
  @pointed = none
  @held = none
}
