// Finds the day of a quote or a sale.
import system
import time { Date }
import zone { Zone }
import ./problems { Problem }

// Where the day comes from. A sale may wait past midnight, so it keeps this and not a date.
pub type Calendar = fixed(Date) | local(Zone)

pub fn Calendar.new(date: Date?) -> Calendar {
  if date is some(day) { return :fixed(day) }
  :local(zone.local(system.time_zone()) catch e { fail Problem.invalid_input("{e}") })
}

pub fn Calendar.today(self) -> Date {
  match self {
    :fixed(day) => day
    :local(here) => here.to_local(Clock.now()).date
  }
}
