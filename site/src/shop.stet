// The poll that's being served, and how its sprinkles are shared.
import json { Json }
import storage
import ./examples { Example }
import ./paste/reading
import ./poll { Poll }
import ./sharing { Sharing }

// The counts are kept as they were pasted, so that they can be edited again.
data Order { text: Text = Example.flavors.text }
Order is Json

live order = storage.slot("order", Order {})

pub live text = @order.value.text
live served = poll_in(@text)
pub live sharing = Sharing(@served)

// Only text that can be read is ever saved, unless someone has changed the browser's storage.
fn poll_in(text: Str) -> Poll {
  (reading.read(text) catch _ { return poll_in(Example.flavors.text) }).poll
}

pub fn serve(text: Str) {
  if text != @text { @order.set(Order { text }) }
}
