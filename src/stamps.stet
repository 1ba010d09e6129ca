// The date and time that begin each message of an export, in the forms that phones write:
//
//     31/12/2020, 23:59 - …            Android
//     [12/31/20, 11:59:07 PM] …        iPhone
import scan
import time
import ./minutes { Minute }

// One export keeps to one style, so a line in another style was pasted into a message.
pub data Style { has_brackets: Bool, separator: u8, is_year_first: Bool }

// A date such as 03/04/21 doesn't say which of these it's in.
pub type DateOrder = day_first | month_first

type DatePart = Int where 0 <= it <= 9999

pub type Stamp {
  pub readonly style: Style,
  pub readonly is_twelve_hour: Bool,
  date: (DatePart, DatePart, DatePart),
  minute_of_day: Int,
}

const digits = ascii_set("0123456789")

// Splits a line into its stamp and the rest, or returns none if it doesn't begin with one.
pub fn split(line: Str) -> (Stamp, Str)? {
  var scanner = scan.new(line)
  _ = scanner.eat("\u{200e}")  // An iPhone puts this mark before a line that has an attachment.
  has_brackets = scanner.eat("[")

  first = try read_number(edit scanner)
  separator = try read_separator(edit scanner)
  second = try read_number(edit scanner)
  if read_separator(edit scanner) != separator { return none }
  third = try read_number(edit scanner)
  _ = scanner.eat(",")
  if not scanner.eat(" ") { return none }

  (minute_of_day, is_twelve_hour) = try read_time(edit scanner)
  if not scanner.eat(if has_brackets { "] " } else { " - " }) { return none }

  style = Style { has_brackets, separator, is_year_first: first > 31 }
  stamp = Stamp { style, is_twelve_hour, date: (first, second, third), minute_of_day }
  (stamp, line[scanner.offset()..])
}

// Returns none if there's no such date in that order.
pub fn Stamp.minute(self, order: DateOrder) -> Minute? {
  (first, second, third) = @date
  (year, month, day) = if @style.is_year_first {
    (first, second, third)
  } else {
    match order {
      :day_first => (third, second, first)
      :month_first => (third, first, second)
    }
  }

  full_year = if year < 100 { 2000 + year } else { year }
  if not (1970 <= full_year <= 2999) { return none }
  minutes.of(try time.Date.of(full_year, month, day), @minute_of_day)
}

fn read_number(edit scanner: scan.Scanner) -> DatePart? {
  DatePart.of(try scanner.eat_while(digits).to_int())
}

fn read_separator(edit scanner: scan.Scanner) -> u8? {
  if scanner.eat("/") {
    '/'
  } else if scanner.eat(".") {
    '.'
  } else if scanner.eat("-") {
    '-'
  } else {
    none
  }
}

// Returns the minutes since midnight, and whether the time had AM or PM.
fn read_time(edit scanner: scan.Scanner) -> (Int, Bool)? {
  hour = try read_number(edit scanner)
  if not (scanner.eat(":") or scanner.eat(".")) { return none }
  minute = try read_number(edit scanner)
  if scanner.eat(":") or scanner.eat(".") { _ = try read_number(edit scanner) }
  if hour > 23 or minute > 59 { return none }

  half_day = read_half_day(edit scanner) else return (hour * 60 + minute, false)
  if not (1 <= hour <= 12) { return none }
  ((half_day + hour % 12) * 60 + minute, true)
}

const spaces: List<Text> = [" ", "\u{202f}", "\u{a0}"]

const half_days: List<(Text, Int)> = [
  ("AM", 0),
  ("am", 0),
  ("a.m.", 0),
  ("PM", 12),
  ("pm", 12),
  ("p.m.", 12),
]

// Reads AM or PM, and returns the hour at which that half of the day begins.
fn read_half_day(edit scanner: scan.Scanner) -> Int? {
  var ahead = scanner
  for space in spaces { _ = ahead.eat(space) }
  for (word, hour) in half_days {
    if ahead.eat(word) {
      scanner = ahead
      return hour
    }
  }

  none
}
