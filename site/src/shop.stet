// The poll that's being served, and how its sprinkles are shared.
import ./examples { Example }
import ./paste/reading
import ./sharing { Sharing }

live served = (reading.read(Example.flavors.text) catch _ { panic("the example can be read") }).poll
pub live sharing = Sharing(@served)
