// How far the doughnuts have gone through the fryer, from their trays by rows to those by columns.
import ../display
import ../trays { Grouping }

const regrouping_ms = 2600.0

pub var progress = 0.0

live goal = if display.grouping == :by_rows { 0.0 } else { 1.0 }
pub live is_frying = @progress != @goal

pub fn regroup(wanted: Grouping) {
  display.set_grouping(wanted)
  if Window.matches_media("(prefers-reduced-motion: reduce)") { @progress = @goal }
}

task fry {
  run while @is_frying

  var last_frame = await Window.next_frame()
  loop {
    now = await Window.next_frame()
    reach = (now - last_frame) / regrouping_ms
    last_frame = now
    @progress = @goal.clamp(@progress - reach, @progress + reach)
  }
}
