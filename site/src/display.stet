// How she has asked to see the poll. Neither setting is saved, and neither moves a sprinkle.
import ./newsletter/printing { Base }
import ./trays { Grouping }

pub var grouping = Grouping.by_rows
pub var base = Base.everyone

pub fn set_grouping(wanted: Grouping) { @grouping = wanted }

pub fn set_base(wanted: Base) { @base = wanted }
