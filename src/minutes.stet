// Times as exports give them: what a phone's clock showed, in a time zone that isn't named.
import time

// Minutes since a clock showed the start of 1970. Only some phones export seconds, so none are
// kept.
pub type Minute = Int

pub const hour = 60
pub const day = 24 * hour

pub fn of(date: time.Date, minute_of_day: Int) -> Minute { date.day_number() * day + minute_of_day }
