// Lines up two lists of messages. Runs of distinctive messages show where they overlap, and the
// other messages are paired from there. Each step has a module of its own.
import ./albums { Album }
import ./aligners
import ./casts { Cast }
import ./evidence { is_founded, is_measured, overlap, overlap_without }
import ./messages { Message }
import ./nicknames { Nicknames }
import ./overtaking { are_overtaken }
import ./pairings { Pairing }
import ./runs
import ./senders { learn_from_pairs, learn_from_runs, senders_may_match }

pub type Alignment {
  pub readonly pairing: Pairing,
  pub readonly shifts: List<Int>,  // What puts each incoming message on the base's clock.
  pub readonly nicknames: Nicknames,
  // The incoming messages that are only paired by their words. They're no evidence of an overlap, a
  // shift or an order.
  pub readonly overtaken: Set<Size>,
  pub readonly albums: List<Album>,
}
  // Lists are only aligned if they share a run of three distinctive messages.
  claim overlap(@pairing.base, @pairing.incoming)
  // No shift is guessed.
  claim @shifts.size == @pairing.incoming.size
  claim every shift in @shifts { is_founded(@pairing.base, @pairing.incoming, shift) }

// What's known of two lists before they're compared.
pub data Prior {
  doubtful: Set<Text> = Set(),  // Wordings that are no evidence.
  // The base's name for each incoming one that has the same phone number.
  by_number: Map<Text, Text> = Map(),
  casts: [Cast] = [],  // Those of the base's exports.
}

// Returns none if there's too little overlap to be sure.
pub fn align(base: [Message], incoming: [Message], prior: Prior = Prior {}) -> Alignment? {
  claim if result is some(alignment) {
    alignment.pairing.base == base and alignment.pairing.incoming == incoming
  }

  // They'd still share a run if the doubtful wordings didn't count.
  claim result is none or overlap_without(base, incoming, prior.doubtful)

  // No message is paired with one from somebody whom the runs show to be another person.
  claim if result is some(alignment) {
    senders_may_match(
      alignment.pairing,
      learn_from_runs(
        runs.find(runs.find_anchors(base, incoming, prior.doubtful)),
        base,
        incoming,
        prior.by_number,
      ),
    )
  }

  // Words alone only make two messages one by the rule for overtaken ones.
  claim if result is some(alignment) {
    are_overtaken(alignment.pairing, alignment.shifts, prior.doubtful, alignment.overtaken)
  }

  anchors = runs.find_anchors(base, incoming, prior.doubtful)
  found = runs.find(anchors)
  if found.is_empty() { return none }
  prove every run in found {
    is_measured(base, incoming, run.shift) and overlap_without(base, incoming, prior.doubtful)
  } by {
    runs.run_is_measured(run, anchors, base, incoming, prior.doubtful)
  }

  from_runs = learn_from_runs(found, base, incoming, prior.by_number)
  var (pairing, shifts) = try aligners.pair_from_runs(base, incoming, anchors, found, from_runs)
  if not mostly_agree(pairing, shifts) { return none }

  // The rest comes last, so that it can't join two lists or change a shift.
  var from_pairs = learn_from_pairs(pairing, shifts, anchors, from_runs, prior.casts)
  all_albums = albums.find(pairing, shifts, from_runs, from_pairs)
  albums.pair_again(edit pairing, all_albums, from_runs)
  overtaken = overtaking.pair(edit pairing, shifts, prior.doubtful, from_runs, edit from_pairs)
  Alignment { pairing, shifts, nicknames: from_pairs, overtaken, albums: all_albums }
}

// How many messages are paired by their times or their neighbors.
pub fn Alignment.lined_up(self) -> Int { @pairing.size() - @overtaken.size }

// A run may be a coincidence. If so, the two lists have different things to say in the rest of the
// period that they would share. One of them alone may lack a lot, if its owner deleted messages.
fn mostly_agree(pairing: Pairing, shifts: [Int]) -> Bool {
  var base_times = List<Int>(), incoming_times = List<Int>(), shared = 0
  for message in pairing.base {
    if message.kind is not :notice { base_times.push(message.time) }
  }

  for i, message in pairing.incoming {
    if message.kind is :notice { continue }
    incoming_times.push(message.time + shifts[i])
    if pairing.base_of[i] is not none { shared += 1 }
  }

  2 * shared
    > min(count_during(base_times, incoming_times), count_during(incoming_times, base_times))
}

fn count_during(times: [Int], period: [Int]) -> Size {
  (some(start), some(end)) = (period.min(), period.max()) else return 0
  times.count(time => start <= time <= end)
}
