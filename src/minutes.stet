// Times as exports give them: what a phone's clock showed, in a time zone that isn't named.
import time

// Minutes since a clock showed the start of 1970. Only some phones export seconds, so none are
// kept.
pub type Minute = Int

pub const hour = 60
pub const day = 24 * hour

pub fn of(date: time.Date, minute_of_day: Int) -> Minute { date.day_number() * day + minute_of_day }

pub fn date(minute: Minute) -> time.Date { time.Date.from_day_number(minute.floor_div(day)) }

// As in "4 March 2021".
pub fn date_text(minute: Minute) -> Text {
  its_date = date(minute)
  "{its_date.day} {time.month_names[its_date.month - 1]} {its_date.year}"
}

// As in "09:05".
pub fn clock_text(minute: Minute) -> Text {
  "{(minute.floor_mod(day) / hour).zero_pad(2)}:{minute.floor_mod(hour).zero_pad(2)}"
}

// As in "5 h 30 min back".
pub fn shift_text(shift: Int) -> Text {
  direction = if shift < 0 { "back" } else { "forward" }
  match (shift.abs() / hour, shift.abs() % hour) {
    (0, 0) => "0 min"
    (0, rest) => "{rest} min {direction}"
    (hours, 0) => "{hours} h {direction}"
    (hours, rest) => "{hours} h {rest} min {direction}"
  }
}

expect date_text(-1) == "31 December 1969" and clock_text(-1) == "23:59"

expect [-330, 0, 7, 60].map(shift_text)
  == ["5 h 30 min back", "0 min", "7 min forward", "1 h forward"]
