// Which periods the exports cover, and which they don't.
import ./messages { Message }
import ./minutes { Minute, day }

pub data Period { start: Minute, end: Minute } where start <= end

spec fn is_spoken(message: Message) -> Bool { message.kind is :words | :attachment }

spec fn is_in_order(messages: [Message]) -> Bool {
  every at, message in messages {
    every earlier in messages[..at] { earlier.time <= message.time }
  }
}

// An export covers the time from its first message to its last. Notices don't count, since a
// newcomer's export begins with one from the day that the group was created.
pub fn period_of(messages: [Message]) -> Period {
  require start_of(messages) is not none

  claim every first, message in messages {
    if is_spoken(message) and not messages[..first].any(is_spoken) { result.start == message.time }
  }

  // It ends at some message's time, and never before the last one's.
  claim any message in messages { is_spoken(message) and message.time == result.end }
  claim every last, message in messages {
    if is_spoken(message) and not messages[last + 1..].any(is_spoken) { message.time <= result.end }
  }

  // Unless its clock goes back, it covers all that's said in it.
  claim if is_in_order(messages) {
    every message in messages {
      not is_spoken(message) or result.start <= message.time <= result.end
    }
  }

  // A pasted line can have any date, so neither the last time nor the latest will do. This finds
  // where the longest sequence of messages that are in order of time ends.
  start = start_of(messages) else panic("somebody speaks")
  var end = start
  var earliest_ends: List<Minute> = [start]  // For a sequence of each length.
  for message in messages {
    invariant start <= end and earliest_ends.last() is some(latest) and latest <= end

    if message.kind is :notice or message.time < start { continue }
    if message.time >= earliest_ends[earliest_ends.size - 1] {
      earliest_ends.push(message.time)
      end = message.time
    } else {
      earliest_ends[earliest_ends.partition_point(time => time <= message.time)] = message.time
    }
  }

  Period { start, end }
}

fn start_of(messages: [Message]) -> Minute? {
  messages.first_where(message => message.kind is not :notice)?.time
}

// Whether a message is dated more than a day before its export began. An iPhone's copied messages
// look just like lines of its export, and keep their dates when they're pasted.
pub fn is_pasted(messages: [Message], at: Int) -> Bool {
  start_of(messages) is some(start) and messages[at].time < start - day
}

// Returns the uncovered time that ends where `periods[at]` starts, if there is any. Its two ends
// are covered, and only the minutes between them aren't.
pub fn gap_before(periods: [Period], at: Size) -> Period? {
  require at < periods.size

  // A covered minute is never marked.
  claim if result is some(gap) {
    every period in periods { period.end <= gap.start or gap.end <= period.start }
  }

  claim if result is some(gap) {
    gap.end == periods[at].start and any period in periods { period.end == gap.start }
  }

  // If anything is covered before this period starts, every uncovered minute since then is marked.
  claim every minute: Int {
    if minute < periods[at].start
        and (any period in periods { period.end < minute })
        and (every period in periods { period.end < minute or periods[at].start <= period.start }) {
      result is some(gap) and gap.start < minute < gap.end
    }
  }

  start = periods[at].start
  covered_until = try periods.filter(period => period.start < start).map(period => period.end).max()
  if covered_until < start { Period { start: covered_until, end: start } } else { none }
}

// Whether some periods end before this minute and all the others start after it, with one of each.
pub spec fn is_uncovered(periods: [Period], minute: Int) -> Bool {
  (any period in periods { period.end < minute })
    and (any period in periods { minute < period.start })
    and every period in periods { period.end < minute or minute < period.start }
}

pub spec fn marks(gap: Period?, minute: Int) -> Bool {
  gap is some(its) and its.start < minute < its.end
}

// Returns the gap to mark above each period, if any. Of periods that start together, the first has
// it.
pub fn gaps_to_mark(periods: [Period]) -> List<Period?> {
  proved require every at, period in periods {
    every earlier in periods[..at] { earlier.start <= period.start }
  }

  // A gap is marked just above the period that ends it, and never above the first.
  claim result.size == periods.size
  claim every at, gap in result {
    if gap is some(its) { at > 0 and its.end == periods[at].start }
  }

  // Each uncovered minute is marked, just once, and no other is.
  claim every minute: Int {
    is_uncovered(periods, minute) == any gap in result { marks(gap, minute) }
  }

  claim every minute: Int {
    every at, gap in result {
      every earlier in result[..at] { not (marks(gap, minute) and marks(earlier, minute)) }
    }
  }

  gaps = List<Period?>.filled_by(periods.size, at => {
    if at > 0 and periods[at - 1].start < periods[at].start {
      gap_before(periods, at)
    } else {
      none
    }
  })

  gaps
}
