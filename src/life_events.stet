// The events that start and end the days on which an entry or a form counts.
import json { Json }
import sql { Row }
import ./days { Day, Days }

pub type Kind = new_child | marriage | divorce | death | hire | leave
pub Kind is Json
pub Kind is Row

// Ids rise in the order that events are reported.
pub data Event { id: Int, kind: Kind, day: Day }

// An entry's or a form's own events, which go when it does.
pub data Dates { start: Event? = none, end: Event? = none }

pub fn Dates.days(self) -> Days { Days { from: @start?.day, until: @end?.day } }
