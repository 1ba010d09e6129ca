// Which periods the exports cover, and which they don't.
import ./messages { Messages }
import ./minutes { Minute }

pub data Period { start: Minute, end: Minute } where start <= end

// An export covers the time from its first message to its last. Notices don't count, since a
// newcomer's export begins with one from the day that the group was created.
pub fn period_of(messages: Messages) -> Period {
  first = messages.first_where(message => message.kind is not :notice) else panic("somebody speaks")
  last = messages.last_where(message => message.kind is not :notice) else panic("somebody speaks")
  Period { start: min(first.time, last.time), end: max(first.time, last.time) }
}

// Returns the uncovered time that ends where `periods[at]` starts, if there is any. Its two ends
// are covered, and only the minutes between them aren't.
pub fn gap_before(periods: [Period], at: Size) -> Period? {
  require at < periods.size

  // A covered minute is never marked.
  claim if result is some(gap) {
    every period in periods { period.end <= gap.start or gap.end <= period.start }
  }

  // If anything is covered before this period starts, every uncovered minute since then is marked.
  claim every minute: Int {
    if minute < periods[at].start
        and (any period in periods { period.end < minute })
        and (every period in periods { period.end < minute or periods[at].start <= period.start }) {
      result is some(gap) and gap.start < minute < gap.end
    }
  }

  start = periods[at].start
  covered_until = try periods.filter(period => period.start < start).map(period => period.end).max()
  if covered_until < start { Period { start: covered_until, end: start } } else { none }
}
