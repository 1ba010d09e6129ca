// Pairs two lists' messages by their times and their neighbors, working outward from the runs, and
// finds each incoming message's shift.
part searching

import ./coverage { is_pasted }
import ./evidence { is_founded, is_hours_from_measured, is_measured, overlap }
import ./messages { Message }
import ./minutes { day, hour }
import ./nicknames { Nicknames }
import ./pairings { Pairing }
import ./runs { Anchor, Run, tolerance }
import ./senders { is_in_chorus, senders_may_match }

const max_delay = 21 * day

// Returns the pairs, and what puts each incoming message on the base's clock. Returns none if too
// few of the runs' own messages can be paired.
pub fn pair_from_runs(
  base: [Message],
  incoming: [Message],
  anchors: [Anchor],
  found: [Run],
  from_runs: Nicknames,
) -> (Pairing, List<Int>)? {
  from base, incoming
  proved require every run in found { is_measured(base, incoming, run.shift) }
  claim if result is some((pairing, shifts)) {
    pairing.base == base
      and pairing.incoming == incoming
      and overlap(base, incoming)
      and senders_may_match(pairing, from_runs)
      and shifts.size == incoming.size
      and every shift in shifts { is_founded(base, incoming, shift) }
  }

  var aligner = Aligner {
    anchors,
    stray_shifts: runs.stray_shifts(found, incoming),
    pairing: Pairing.new(base, incoming),
    shifts: List<Int?>.filled(incoming.size, none),
    from_runs,
  }

  aligner.pair_anchors(found)
  if aligner.pairing.size() < runs.min_run_size { return none }

  // Exact copies go first, since the lookalike that's in step may be one that a phone deleted.
  for is_exact in [true, false] {
    for i in 1..incoming.size { aligner.extend(from: i - 1, step: 1, is_exact) }
    for i in reverse 1..incoming.size { aligner.extend(from: i, step: -1, is_exact) }
  }

  aligner.pair_by_time(:same_sender)
  aligner.pair_by_time(:possible_sender)
  aligner.pair_delayed()

  pairs = aligner.pairs()
  shifts = List.filled_by(incoming.size, i => aligner.shifts_around(pairs, i).0)
  (aligner.pairing, shifts)
}

type Aligner {
  anchors: List<Anchor>,  // Including those that are in no run.
  stray_shifts: List<Int>,
  pairing: Pairing,
  shifts: List<Int?>,  // For each incoming message that has a partner.
  from_runs: Nicknames,
}
  claim @shifts.size == @pairing.incoming.size
  claim every slot in @shifts {
    if slot is some(shift) { is_founded(@pairing.base, @pairing.incoming, shift) }
  }
  claim senders_may_match(@pairing, @from_runs)
  claim every method {
    @pairing.base == old @pairing.base
      and @pairing.incoming == old @pairing.incoming
      and identical(@from_runs, old @from_runs)
  }

type Strictness = same_sender | possible_sender

fn Aligner.fits(self, i: Int, b: Int, strictness: Strictness) -> Bool {
  if not @pairing.can_pair(i, b) { return false }
  (name, base_name) = (@pairing.incoming[i].sender, @pairing.base[b].sender)
  match strictness {
    :same_sender => @from_runs.relation(name, base_name).is_same
    :possible_sender => @from_runs.relation(name, base_name).may_be_same
  }
}

fn Aligner.is_on_time(self, i: Int, b: Int, shift: Int) -> Bool {
  (@pairing.incoming[i].time + shift - @pairing.base[b].time).abs() <= tolerance
}

fn Aligner.pair(edit self, i: Int, b: Int, shift: Int) {
  proved require is_founded(@pairing.base, @pairing.incoming, shift)
  proved require @fits(i, b, :possible_sender)

  // allow(slow-guard): The check reads the two messages' texts once more.
  @pairing.pair(i, b)
  @shifts[i] = shift
}

fn Aligner.pair_anchors(edit self, found: [Run]) {
  proved require every run in found { is_measured(@pairing.base, @pairing.incoming, run.shift) }

  for run in found {
    for anchor in run.anchors {
      if @fits(anchor.incoming, anchor.base, :same_sender) {
        @pair(anchor.incoming, anchor.base, run.shift)
      }
    }
  }
}

// Pairs the messages next to a pair, so that lookalikes such as a burst of photos stay in step.
fn Aligner.extend(edit self, from: Int, step: Int, is_exact: Bool) {
  (some(partner), some(shift)) = (@pairing.base_of[from], @shifts[from]) else return
  (i, b) = (from + step, partner + step)
  if not @fits(i, b, :possible_sender) { return }
  (message, other) = (@pairing.incoming[i], @pairing.base[b])

  // A pasted line's time is a part of its text, so it's the same on every phone.
  is_same_paste = message.time == other.time and is_pasted(@pairing.incoming, i)
  if not @is_on_time(i, b, shift) and not is_same_paste { return }
  if is_exact and (message.time + shift != other.time or message.text != other.text) { return }
  if @fits(i, b, :same_sender) or not is_in_chorus(@pairing.incoming, i) { @pair(i, b, shift) }
}

// Messages that were sent without a signal have earlier times on their sender's phone. They're
// still the same messages if the ones on both sides of them are.
fn Aligner.pair_delayed(edit self) {
  for i in 1..@shifts.size {
    (some(before), some(shift)) = (@pairing.base_of[i - 1], @shifts[i - 1]) else continue
    var size = 0
    while @may_be_delayed(i + size, before + 1 + size, shift) { size += 1 }
    if not (@pairing.base_of.get(i + size) is some(some(after)) and after == before + 1 + size) {
      continue
    }

    for step in 0..size {
      if @may_be_delayed(i + step, before + 1 + step, shift) {
        @pair(i + step, before + 1 + step, shift)
      }
    }
  }
}

// Swapping a date's day and month moves it by four weeks or more, and mustn't pass for a delay.
fn Aligner.may_be_delayed(self, i: Int, b: Int, shift: Int) -> Bool {
  @fits(i, b, :possible_sender)
    and (@pairing.incoming[i].time + shift - @pairing.base[b].time).abs() <= max_delay
}

// The pairs so far that show how the clocks differ, in the incoming order.
type Pairs = List<Anchor> where it.size > 0

spec fn Aligner.are_founded(self, pairs: [Anchor]) -> Bool {
  every pair in pairs { is_founded(@pairing.base, @pairing.incoming, pair.shift) }
}

fn Aligner.pairs(self) -> Pairs {
  claim @are_founded(result)

  var pairs = List<Anchor>()
  for incoming, partner in @pairing.base_of {
    if (partner, @shifts[incoming]) is (some(base), some(shift)) {
      pairs.push(Anchor { incoming, base, shift })
    }
  }

  on_clock = pairs.filter(pair => not @stray_shifts.has(pair.shift))
  Pairs.of(on_clock) else Pairs.of(pairs) else panic("the anchors are paired first")
}

// Returns the shifts of the pairs on either side of an incoming message, with the nearer first.
fn Aligner.shifts_around(self, pairs: Pairs, i: Int) -> (Int, Int) {
  claim (any pair in pairs { pair.shift == result.0 })
    and any pair in pairs { pair.shift == result.1 }

  next = pairs.partition_point(pair => pair.incoming < i)
  (before, after) = (pairs[max(next - 1, 0)], pairs[min(next, pairs.size - 1)])
  incoming = @pairing.incoming
  since = (incoming[i].time - incoming[before.incoming].time).abs()
  until = (incoming[after.incoming].time - incoming[i].time).abs()
  if since < until { (before.shift, after.shift) } else { (after.shift, before.shift) }
}
