// Joins two stretches into one. Either may have several readings of its dates, so each pair of
// readings is tried.
import ./alignments { Alignment, Prior, align }
import ./casts { Cast }
import ./evidence { is_doubtful, overlap, overlap_without }
import ./exports { Readings }
import ./histories { Stretch }
import ./keeping { extends, has_all_of, keeps_through }
import ./messages { Message, Messages, times_said }
import ./minutes
import ./phone_numbers { Owner }
import ./reordering { reordered_base }
import ./splicing { splice }

// Each export that only overlaps on a day such as 3/3 could double a stretch's readings.
const max_readings = 8

// How an export was joined to an earlier one.
pub data Join {
  export: Text,
  onto: Text,
  shared: Size,
  added: Int,
  shifts: List<Int>,
  nicknames: List<(Text, Text)>,
}

pub fn Join.description(self) -> Text {
  clock = if @shifts == [0] {
    "Their clocks agree."
  } else {
    "Its times were moved {@shifts.map(minutes.shift_text).join(" or ")}."
  }

  names = @nicknames.map(((name, in_base)) => " Its {name} is {in_base}.").join("")
  "{@export} shares {@shared.with_noun("message", "messages")} with {@onto}, and adds {@added.with_commas()}. {clock}{names}"
}

// Two of their readings share a run, even without the words that are doubtful in either stretch.
pub spec fn may_join(older: [Messages], newer: [Messages]) -> Bool {
  any doubtful: Set<Text> {
    are_doubtful(doubtful, older, newer) and any base in older {
      any incoming in newer {
        overlap(base, incoming) and overlap_without(base, incoming, doubtful)
      }
    }
  }
}

spec fn are_doubtful(wordings: Set<Text>, older: [Messages], newer: [Messages]) -> Bool {
  every wording: Text {
    wordings.has(wording) == (is_doubtful(older, wording) or is_doubtful(newer, wording))
  }
}

// Returns none if they don't overlap enough.
pub fn join(older: Stretch, newer: Stretch) -> Stretch? {
  claim if result is some(joined) {
    joined.extends(older)
      and joined.has_all_of(older.readings)
      and joined.has_all_of(newer.readings)
  }

  claim result is none or may_join(older.readings, newer.readings)

  // So a splice's claims about the newer stretch's times and senders hold here too.
  claim if result is some(joined) {
    every own in joined.readings { is_splice(own, older, newer, prior_for(older, newer)) }
  }

  prior = prior_for(older, newer)
  var best = Best {}
  for base in older.readings {
    for incoming in newer.readings {
      invariant every own in best.readings { is_splice(own, older, newer, prior) }
      invariant every own in best.readings { keeps_both(own, older, newer) }

      best.try_readings(base, incoming, prior, older, newer)
    }
  }

  Stretch {
    name: older.name,
    arrival: older.arrival,
    joins: older.joins + newer.joins + [try best.join],
    readings: try Readings.of(best.readings),
    numbers: best.numbers,
    casts: best.casts,
  }
}

fn prior_for(older: Stretch, newer: Stretch) -> Prior {
  // The claim on `join` calls this too, so only these can show a slip here.
  claim are_doubtful(result.doubtful, older.readings, newer.readings)
  claim result.by_number == phone_numbers.in_common(older.numbers, newer.numbers)
  claim result.casts == older.casts

  Prior {
    doubtful: doubtful_wordings(older).union(doubtful_wordings(newer)),
    by_number: phone_numbers.in_common(older.numbers, newer.numbers),
    casts: older.casts,
  }
}

// A wrong reading can put months between one day's "ok" and the next's, so that they look
// distinctive. It would then line up where the true one doesn't, and win.
fn doubtful_wordings(stretch: Stretch) -> Set<Text> {
  claim every wording: Text {
    result.has(wording) == is_doubtful(stretch.readings, wording)
  }

  if stretch.readings.size == 1 { return Set() }
  var uses = Map<Text, Int>()
  for at, message in stretch.messages() {
    invariant every wording: Text {
      (uses.get(wording) else 0) == times_said(stretch.messages()[..at], wording)
    }

    if message.kind is :words { uses.increment(message.wording()) }
  }

  Set.of(uses.filter((_, count) => count > 1).keys())
}

// The joined readings that line up the most messages so far. The other fields are from the first.
type Best {
  readings: List<Messages> = [],
  lined_up: Int = 0,
  join: Join? = none,
  numbers: List<Owner> = [],
  casts: List<Cast> = [],
}

// A splice keeps the base's order, but the incoming list may show that the base has an album in the
// wrong one. The base is then put right first. That moves what the pairs point to, so the two are
// aligned again.
fn Best.try_readings(
  edit self,
  base: [Message],
  incoming: [Message],
  prior: Prior,
  older: Stretch,
  newer: Stretch,
) {
  claim every own in @readings {
    (old @readings).has(own)
      or (is_splice_of(own, base, incoming, prior, newer.name)
        and extends(own, base)
        and has_all_of(own, base)
        and has_all_of(own, incoming)
        and overlap(base, incoming)
        and overlap_without(base, incoming, prior.doubtful))
  }

  alignment = align(base, incoming, prior) else return
  reordered = reordered_base(alignment.albums, alignment.pairing)
    else return @consider(alignment, older, newer)
  @consider(align(reordered, incoming, prior) else alignment, older, newer)
  prove every own in @readings {
    if extends(own, reordered) and has_all_of(own, reordered) {
      extends(own, base) and has_all_of(own, base)
    }
  } by {
    keeps_through(own, reordered, base)
  }
}

// Only the readings that line up the most messages are kept, so an export with clear dates settles
// those of another. A wrong reading can share some too, since 3/3 is the same day either way.
fn Best.consider(edit self, alignment: Alignment, older: Stretch, newer: Stretch) {
  lined_up = alignment.lined_up()
  if lined_up > @lined_up {
    self = Best {
      lined_up,
      join: summarize(alignment, newer.name, older.name),
      numbers: joined_numbers(alignment, older, newer),
      casts: joined_casts(alignment, older, newer),
    }
  }

  if lined_up == @lined_up and @readings.size < max_readings {
    // allow(slow-guard): The check stops at the first message that isn't a notice.
    @readings.push_unique(splice(alignment, newer.name))
  }
}

fn summarize(alignment: Alignment, export: Str, onto: Str) -> Join {
  shared = alignment.pairing.size()
  Join {
    export,
    onto,
    shared,
    added: alignment.pairing.incoming.size - shared,
    shifts: Set.of(alignment.shifts).keys(),
    nicknames: alignment.nicknames.differences(),
  }
}

fn joined_numbers(alignment: Alignment, older: Stretch, newer: Stretch) -> List<Owner> {
  renamed = newer.numbers.map(owner => Owner {
    ..owner,
    name: alignment.nicknames.in_base(owner.name, newer.name),
  })

  phone_numbers.first_of_each(older.numbers + renamed)
}

fn joined_casts(alignment: Alignment, older: Stretch, newer: Stretch) -> List<Cast> {
  var casts = copy older.casts
  for cast in newer.casts {
    casts.push_unique(cast.renamed(name => alignment.nicknames.all_in_base(name, newer.name)))
  }

  casts
}

spec fn keeps_both(own: [Message], older: Stretch, newer: Stretch) -> Bool {
  (any base in older.readings { extends(own, base) and has_all_of(own, base) })
    and any incoming in newer.readings { has_all_of(own, incoming) }
}

spec fn is_splice(own: [Message], older: Stretch, newer: Stretch, prior: Prior) -> Bool {
  any base in older.readings {
    any incoming in newer.readings { is_splice_of(own, base, incoming, prior, newer.name) }
  }
}

// The base is as it was, or has had its albums put in order.
spec fn is_splice_of(
  own: [Message],
  base: [Message],
  incoming: [Message],
  prior: Prior,
  export: Str,
) -> Bool {
  align(base, incoming, prior) is some(first)
    and (own == splice(first, export)
      or (reordered_base(first.albums, first.pairing) is some(reordered)
        and align(reordered, incoming, prior) is some(second)
        and own == splice(second, export)))
}
