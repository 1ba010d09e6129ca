// Lines up two lists of messages. Runs of distinctive messages show where they overlap, and the
// other messages are paired from there.
import ./albums { Album }
import ./bursts
import ./casts { Cast }
import ./coverage { is_pasted, period_of }
import ./evidence { is_founded, is_hours_from_measured, is_measured, overlap }
import ./messages { Message }
import ./minutes { day, hour }
import ./nicknames { Nicknames }
import ./overtaking
import ./pairings { Pairing }
import ./runs { Anchor, Run, tolerance }

const max_delay = 21 * day

pub type Alignment {
  pub readonly pairing: Pairing,
  pub readonly shifts: List<Int>,  // What puts each incoming message on the base's clock.
  pub readonly nicknames: Nicknames,
  // The incoming messages that are only paired by their words. They're no evidence of an overlap, a
  // shift or an order.
  pub readonly overtaken: Set<Size>,
  pub readonly albums: List<Album>,
}
  // Lists are only aligned if they share a run of three distinctive messages.
  claim overlap(@pairing.base, @pairing.incoming)
  // No shift is guessed.
  claim @shifts.size == @pairing.incoming.size
  claim every shift in @shifts { is_founded(@pairing.base, @pairing.incoming, shift) }

// What's known of two lists before they're compared.
pub data Prior {
  doubtful: Set<Text> = Set(),  // Wordings that are no evidence.
  // The base's name for each incoming one that has the same phone number.
  by_number: Map<Text, Text> = Map(),
  casts: List<Cast> = [],  // Those of the base's exports.
}

// Returns none if there's too little overlap to be sure.
pub fn align(base: [Message], incoming: [Message], prior: Prior = Prior {}) -> Alignment? {
  claim if result is some(alignment) {
    alignment.pairing.base == base and alignment.pairing.incoming == incoming
  }

  // No message is paired with one from somebody whom the runs show to be another person.
  claim if result is some(alignment) {
    senders_may_match(
      alignment.pairing,
      names_in(
        runs.find(runs.find_anchors(base, incoming, prior.doubtful)),
        base,
        incoming,
        prior.by_number,
      ),
    )
  }

  // Words alone only make two messages one by the rule for overtaken ones.
  claim if result is some(alignment) {
    are_overtaken(alignment.pairing, alignment.shifts, alignment.overtaken)
  }

  anchors = runs.find_anchors(base, incoming, prior.doubtful)
  found = runs.find(anchors)
  prove every run in found { is_measured(base, incoming, run.shift) } by {
    runs.run_is_measured(run, anchors, base, incoming)
  }

  var aligner = Aligner {
    anchors,
    stray_shifts: runs.stray_shifts(found, incoming),
    pairing: Pairing.new(base, incoming),
    shifts: List<Int?>.filled(incoming.size, none),
    nicknames: names_in(found, base, incoming, prior.by_number),
  }

  aligner.pair_anchors(found)
  if aligner.pairing.size() < runs.min_run_size { return none }

  // Exact copies go first, since the lookalike that's in step may be one that a phone deleted.
  for is_exact in [true, false] {
    for i in 1..incoming.size { aligner.extend(from: i - 1, step: 1, is_exact) }
    for i in reverse 1..incoming.size { aligner.extend(from: i, step: -1, is_exact) }
  }

  aligner.pair_by_time(:same_sender)
  aligner.pair_by_time(:possible_sender)
  aligner.pair_delayed()

  pairs = aligner.pairs()
  shifts = List.filled_by(incoming.size, i => aligner.shifts_around(pairs, i).0)
  if not mostly_agree(aligner.pairing, shifts) { return none }

  // These come last, so that they can't join two lists or change a shift.
  var nicknames = aligner.with_other_names(shifts, prior.casts)
  all_albums = albums.find(aligner.pairing, shifts, aligner.nicknames, nicknames)
  aligner.pair_albums(all_albums, shifts)
  overtaken = aligner.pair_overtaken(shifts, prior.doubtful, edit nicknames)
  Alignment { pairing: aligner.pairing, shifts, nicknames, overtaken, albums: all_albums }
}

// How many messages are paired by their times or their neighbors.
pub fn Alignment.lined_up(self) -> Int { @pairing.size() - @overtaken.size }

fn names_in(
  found: [Run],
  base: [Message],
  incoming: [Message],
  by_number: Map<Text, Text>,
) -> Nicknames {
  var base_names = Set<Text>()
  for message in base {
    if message.kind is not :notice { base_names.add(message.sender) }
  }

  var nicknames = Nicknames.new(base_names, by_number)
  for run in found {
    for anchor in run.anchors {
      nicknames.learn(incoming[anchor.incoming].sender, base[anchor.base].sender)
    }
  }

  nicknames
}

spec fn senders_may_match(pairing: Pairing, nicknames: Nicknames) -> Bool {
  every i, partner in pairing.base_of {
    if partner is some(b) {
      nicknames.may_be_same(pairing.incoming[i].sender, pairing.base[b].sender)
    }
  }
}

spec fn are_overtaken(pairing: Pairing, shifts: [Int], positions: Set<Size>) -> Bool {
  every i in positions {
    pairing.base_of.get(i) is some(some(b))
      and overtaking.may_be_one(pairing.base, b, moved(pairing.incoming, shifts), i)
  }
}

type Aligner {
  anchors: List<Anchor>,  // Including those that are in no run.
  stray_shifts: List<Int>,
  pairing: Pairing,
  shifts: List<Int?>,  // For each incoming message that has a partner.
  nicknames: Nicknames,
}
  claim @shifts.size == @pairing.incoming.size
  claim every slot in @shifts {
    if slot is some(shift) { is_founded(@pairing.base, @pairing.incoming, shift) }
  }
  claim senders_may_match(@pairing, @nicknames)
  claim every method {
    @pairing.base == old @pairing.base
      and @pairing.incoming == old @pairing.incoming
      and identical(@nicknames, old @nicknames)
  }

type Strictness = same_sender | possible_sender

fn Aligner.fits(self, i: Int, b: Int, strictness: Strictness) -> Bool {
  if not @pairing.can_pair(i, b) { return false }
  (name, base_name) = (@pairing.incoming[i].sender, @pairing.base[b].sender)
  match strictness {
    :same_sender => @nicknames.are_same(name, base_name)
    :possible_sender => @nicknames.may_be_same(name, base_name)
  }
}

fn Aligner.is_on_time(self, i: Int, b: Int, shift: Int) -> Bool {
  (@pairing.incoming[i].time + shift - @pairing.base[b].time).abs() <= tolerance
}

fn Aligner.pair(edit self, i: Int, b: Int, shift: Int) {
  proved require is_founded(@pairing.base, @pairing.incoming, shift)
  proved require @fits(i, b, :possible_sender)

  // allow(slow-guard): The check reads the two messages' texts once more.
  @pairing.pair(i, b)
  @shifts[i] = shift
}

// When several people say "Happy birthday!" at once, phones can show them in different orders.
fn Aligner.is_in_chorus(self, i: Int) -> Bool {
  message = @pairing.incoming[i]
  [i - 1, i + 1].any(beside => {
    @pairing.incoming.get(beside) is some(other)
      and other.sender != message.sender
      and other.says_the_same_as(message)
      and (other.time - message.time).abs() <= tolerance
  })
}

fn Aligner.pair_anchors(edit self, found: [Run]) {
  proved require every run in found { is_measured(@pairing.base, @pairing.incoming, run.shift) }

  for run in found {
    for anchor in run.anchors {
      if @fits(anchor.incoming, anchor.base, :same_sender) {
        @pair(anchor.incoming, anchor.base, run.shift)
      }
    }
  }
}

// Pairs the messages next to a pair, so that lookalikes such as a burst of photos stay in step.
fn Aligner.extend(edit self, from: Int, step: Int, is_exact: Bool) {
  (some(partner), some(shift)) = (@pairing.base_of[from], @shifts[from]) else return
  (i, b) = (from + step, partner + step)
  if not @fits(i, b, :possible_sender) { return }
  (message, other) = (@pairing.incoming[i], @pairing.base[b])

  // A pasted line's time is a part of its text, so it's the same on every phone.
  is_same_paste = message.time == other.time and is_pasted(@pairing.incoming, i)
  if not @is_on_time(i, b, shift) and not is_same_paste { return }
  if is_exact and (message.time + shift != other.time or message.text != other.text) { return }
  if @fits(i, b, :same_sender) or not @is_in_chorus(i) { @pair(i, b, shift) }
}

// Pairs the messages that are out of step, because a phone deleted some or has them in another
// order.
fn Aligner.pair_by_time(edit self, strictness: Strictness) {
  base = @pairing.base
  var unpaired = Map<Text, List<Size>>()
  for b, message in base {
    if @pairing.incoming_of[b] is none { unpaired.get_or_insert(search_key(message), []).push(b) }
  }

  for _, edit positions in unpaired { positions.sort_by_int(b => base[b].time) }

  for reach in Reach.all {
    // Either list may go on beyond the other, so this works outward from the first pair.
    pairs = @pairs()
    first = pairs[0].incoming
    for turn in 0..@pairing.incoming.size {
      i = if turn < first { first - 1 - turn } else { turn }
      if @pairing.base_of[i] is not none { continue }
      if reach is :across_summer_time and not @has_room_for_summer_time(pairs, i) { continue }
      candidates = unpaired.get(search_key(@pairing.incoming[i])) else continue
      for search in @searches(pairs, i, reach) {
        if @find_fit(i, candidates, search, strictness) is some(b) {
          @pair(i, b, search.shift)
          break
        }
      }
    }
  }
}

fn search_key(message: Message) -> Text {
  if message.kind is :words { message.wording() } else { "" }
}

// Every message gets a try at each of these before any gets the next.
type Reach = in_order | out_of_order | across_summer_time

// Where to look for a partner: at this shift, and strictly between these positions in the base.
data Search { reach: Reach, shift: Int, after: Int, before: Int, is_latest_first: Bool }

fn Aligner.searches(self, pairs: Pairs, i: Int, reach: Reach) -> [Search; 2] {
  proved require @are_founded(pairs)
  claim every search in result {
    is_hours_from_measured(@pairing.base, @pairing.incoming, search.shift)
  }

  next = pairs.partition_point(pair => pair.incoming < i)
  (near_shift, far_shift) = @shifts_around(pairs, i)
  gap = Search {
    reach,
    shift: near_shift,
    after: pairs.get(next - 1)?.base else -1,
    before: pairs.get(next)?.base else @pairing.base.size,
    is_latest_first: next == 0,
  }

  // Phones may disagree about the order, but a message from before the overlap is never one from
  // after it.
  wide = Search {
    ..gap,
    after: if next == pairs.size { pairs[0].base } else { -1 },
    before: if next == 0 { pairs[pairs.size - 1].base } else { @pairing.base.size },
  }

  match reach {
    :in_order => [gap, Search { ..gap, shift: far_shift }]
    :out_of_order => [wide, Search { ..wide, shift: far_shift }]
    // Summer time may begin or end too near the edge of the overlap to make a run of its own.
    :across_summer_time => [
      Search { ..gap, shift: near_shift + hour },
      Search { ..gap, shift: near_shift - hour },
    ]
  }
}

// Two countries' clocks are never out of step for much less than a week.
fn Aligner.has_room_for_summer_time(self, pairs: Pairs, i: Int) -> Bool {
  next = pairs.partition_point(pair => pair.incoming < i)
  (some(before), some(after)) = (pairs.get(next - 1), pairs.get(next)) else return true
  @pairing.incoming[after.incoming].time - @pairing.incoming[before.incoming].time > 6 * day
}

// `candidates` are in order of time.
fn Aligner.find_fit(
  self,
  i: Int,
  candidates: [Size],
  search: Search,
  strictness: Strictness,
) -> Size? {
  claim if result is some(b) { @fits(i, b, strictness) and @is_on_time(i, b, search.shift) }

  earliest = @pairing.incoming[i].time + search.shift - tolerance
  var found: Size? = none
  for b in candidates[candidates.partition_point(at => @pairing.base[at].time < earliest)..] {
    if not @is_on_time(i, b, search.shift) { break }
    if not (search.after < b < search.before and @fits(i, b, strictness)) { continue }

    // A pasted line isn't the message that it quotes, so it only pairs by its neighbors.
    if is_pasted(@pairing.incoming, i) or is_pasted(@pairing.base, b) { continue }
    if search.reach is :across_summer_time and not @can_move_clock(i, b) { continue }
    found = b
    if not search.is_latest_first { break }
  }

  found
}

// Any "ok" or photo may have a lookalike an hour away, so it has to be in step with a pair too.
fn Aligner.can_move_clock(self, i: Int, b: Int) -> Bool {
  anchor = @anchors.get(@anchors.partition_point(other => other.incoming < i))
  (anchor?.incoming == i and anchor?.base == b)
    or [-1, 1].any(step => @pairing.base_of.get(i + step) is some(some(at)) and at == b + step)
}

// Messages that were sent without a signal have earlier times on their sender's phone. They're
// still the same messages if the ones on both sides of them are.
fn Aligner.pair_delayed(edit self) {
  for i in 1..@shifts.size {
    (some(before), some(shift)) = (@pairing.base_of[i - 1], @shifts[i - 1]) else continue
    var size = 0
    while @may_be_delayed(i + size, before + 1 + size, shift) { size += 1 }
    if not (@pairing.base_of.get(i + size) is some(some(after)) and after == before + 1 + size) {
      continue
    }

    for step in 0..size {
      if @may_be_delayed(i + step, before + 1 + step, shift) {
        @pair(i + step, before + 1 + step, shift)
      }
    }
  }
}

// Swapping a date's day and month moves it by four weeks or more, and mustn't pass for a delay.
fn Aligner.may_be_delayed(self, i: Int, b: Int, shift: Int) -> Bool {
  @fits(i, b, :possible_sender)
    and (@pairing.incoming[i].time + shift - @pairing.base[b].time).abs() <= max_delay
}

fn Aligner.pair_albums(edit self, all_albums: [Album], shifts: [Int]) {
  proved require shifts.size == @shifts.size
  proved require every shift in shifts { is_founded(@pairing.base, @pairing.incoming, shift) }

  for i in all_albums.flat_map(album => copy album.incoming) {
    @pairing.unpair(i)
    @shifts[i] = none
  }

  for (i, b) in all_albums.flat_map(album => copy album.pairs) {
    if @fits(i, b, :possible_sender) { @pair(i, b, shifts[i]) }
  }
}

// Returns the incoming messages that it paired. `known` has all that the other pairs show about who
// is who.
fn Aligner.pair_overtaken(
  edit self,
  shifts: [Int],
  doubtful: Set<Text>,
  edit known: Nicknames,
) -> Set<Size> {
  proved require shifts.size == @shifts.size
  proved require every shift in shifts { is_founded(@pairing.base, @pairing.incoming, shift) }
  claim are_overtaken(@pairing, shifts, result)

  var paired = Set<Size>()
  if not @has_words_left_over(shifts) { return paired }  // This only saves time.
  for found in overtaking.find(@pairing.base, moved(@pairing.incoming, shifts), doubtful) {
    (i, b) = (found.incoming, found.base)
    (name, base_name) = (@pairing.incoming[i].sender, @pairing.base[b].sender)
    if not @fits(i, b, :possible_sender) or known.are_different(name, base_name) { continue }
    if overtaking.are_outside_overlap(@pairing, i, b) { continue }
    @pair(i, b, shifts[i])
    paired.add(i)

    // Two people may have said the same by chance, so this never gives a known name to another.
    if known.knows_neither(name, base_name) { known.learn(name, base_name) }
  }

  paired
}

// Whether the base lacks some incoming words from the period that it covers.
fn Aligner.has_words_left_over(self, shifts: [Int]) -> Bool {
  period = period_of(@pairing.base)
  for i, message in @pairing.incoming {
    if message.kind is not :words or @pairing.base_of[i] is not none { continue }
    if period.start <= message.time + shifts[i] <= period.end { return true }
  }

  false
}

fn moved(messages: [Message], shifts: [Int]) -> List<Message> {
  List.filled_by(messages.size, i => Message { ..messages[i], time: messages[i].time + shifts[i] })
}

// Some people only ever send photos or say "ok".
fn Aligner.with_other_names(self, shifts: [Int], casts: [Cast]) -> Nicknames {
  var nicknames = @nicknames
  for Anchor { incoming, base, .. } in @anchors {
    if @pairing.base_of[incoming] != base { continue }
    nicknames.learn_distinctive(
      @pairing.incoming[incoming].sender,
      @pairing.base[base].sender,
      casts,
    )
  }

  contested = bursts.contested(@pairing, shifts, @nicknames)
  for i, message in @pairing.incoming {
    if contested.has(i) { continue }
    if @pairing.base_of[i] is some(b) and message.kind is not :notice and not @is_in_chorus(i) {
      nicknames.learn(message.sender, @pairing.base[b].sender)
    }
  }

  nicknames
}

// The pairs so far that show how the clocks differ, in the incoming order.
type Pairs = List<Anchor> where it.size > 0

spec fn Aligner.are_founded(self, pairs: [Anchor]) -> Bool {
  every pair in pairs { is_founded(@pairing.base, @pairing.incoming, pair.shift) }
}

fn Aligner.pairs(self) -> Pairs {
  claim @are_founded(result)

  var pairs = List<Anchor>()
  for incoming, partner in @pairing.base_of {
    if (partner, @shifts[incoming]) is (some(base), some(shift)) {
      pairs.push(Anchor { incoming, base, shift })
    }
  }

  on_clock = pairs.filter(pair => not @stray_shifts.has(pair.shift))
  Pairs.of(on_clock) else Pairs.of(pairs) else panic("the anchors are paired first")
}

// Returns the shifts of the pairs on either side of an incoming message, with the nearer first.
fn Aligner.shifts_around(self, pairs: Pairs, i: Int) -> (Int, Int) {
  claim (any pair in pairs { pair.shift == result.0 })
    and any pair in pairs { pair.shift == result.1 }

  next = pairs.partition_point(pair => pair.incoming < i)
  (before, after) = (pairs[max(next - 1, 0)], pairs[min(next, pairs.size - 1)])
  incoming = @pairing.incoming
  since = (incoming[i].time - incoming[before.incoming].time).abs()
  until = (incoming[after.incoming].time - incoming[i].time).abs()
  if since < until { (before.shift, after.shift) } else { (after.shift, before.shift) }
}

// A run may be a coincidence. If so, the two lists have different things to say in the rest of the
// period that they would share. One of them alone may lack a lot, if its owner deleted messages.
fn mostly_agree(pairing: Pairing, shifts: [Int]) -> Bool {
  var base_times = List<Int>(), incoming_times = List<Int>(), shared = 0
  for message in pairing.base {
    if message.kind is not :notice { base_times.push(message.time) }
  }

  for i, message in pairing.incoming {
    if message.kind is :notice { continue }
    incoming_times.push(message.time + shifts[i])
    if pairing.base_of[i] is not none { shared += 1 }
  }

  2 * shared
    > min(count_during(base_times, incoming_times), count_during(incoming_times, base_times))
}

fn count_during(times: [Int], period: [Int]) -> Size {
  (some(start), some(end)) = (period.min(), period.max()) else return 0
  times.count(time => start <= time <= end)
}
