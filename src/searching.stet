// Looks for a message's partner by its time, where its neighbors don't lead to one.
part of aligners

// Pairs the messages that are out of step, because a phone deleted some or has them in another
// order.
fn Aligner.pair_by_time(edit self, strictness: Strictness) {
  base = @pairing.base
  var unpaired = Map<Text, List<Size>>()
  for b, message in base {
    if @pairing.incoming_of[b] is none { unpaired.get_or_insert(search_key(message), []).push(b) }
  }

  for _, edit positions in unpaired { positions.sort_by_int(b => base[b].time) }

  for reach in Reach.all {
    // Either list may go on beyond the other, so this works outward from the first pair.
    pairs = @pairs()
    first = pairs[0].incoming
    for turn in 0..@pairing.incoming.size {
      i = if turn < first { first - 1 - turn } else { turn }
      if @pairing.base_of[i] is not none { continue }
      if reach is :across_summer_time and not @has_room_for_summer_time(pairs, i) { continue }
      candidates = unpaired.get(search_key(@pairing.incoming[i])) else continue
      for search in @searches(pairs, i, reach) {
        if @find_fit(i, candidates, search, strictness) is some(b) {
          @pair(i, b, search.shift)
          break
        }
      }
    }
  }
}

fn search_key(message: Message) -> Text {
  if message.kind is :words { message.wording() } else { "" }
}

// Every message gets a try at each of these before any gets the next.
type Reach = in_order | out_of_order | across_summer_time

// Where to look for a partner: at this shift, and strictly between these positions in the base.
data Search { reach: Reach, shift: Int, after: Int, before: Int, is_latest_first: Bool }

fn Aligner.searches(self, pairs: Pairs, i: Int, reach: Reach) -> [Search; 2] {
  proved require @are_founded(pairs)
  claim every search in result {
    is_hours_from_measured(@pairing.base, @pairing.incoming, search.shift)
  }

  next = pairs.partition_point(pair => pair.incoming < i)
  (near_shift, far_shift) = @shifts_around(pairs, i)
  gap = Search {
    reach,
    shift: near_shift,
    after: pairs.get(next - 1)?.base else -1,
    before: pairs.get(next)?.base else @pairing.base.size,
    is_latest_first: next == 0,
  }

  // Phones may disagree about the order, but a message from before the overlap is never one from
  // after it.
  wide = Search {
    ..gap,
    after: if next == pairs.size { pairs[0].base } else { -1 },
    before: if next == 0 { pairs[pairs.size - 1].base } else { @pairing.base.size },
  }

  match reach {
    :in_order => [gap, Search { ..gap, shift: far_shift }]
    :out_of_order => [wide, Search { ..wide, shift: far_shift }]
    // Summer time may begin or end too near the edge of the overlap to make a run of its own.
    :across_summer_time => [
      Search { ..gap, shift: near_shift + hour },
      Search { ..gap, shift: near_shift - hour },
    ]
  }
}

// Two countries' clocks are never out of step for much less than a week.
fn Aligner.has_room_for_summer_time(self, pairs: Pairs, i: Int) -> Bool {
  next = pairs.partition_point(pair => pair.incoming < i)
  (some(before), some(after)) = (pairs.get(next - 1), pairs.get(next)) else return true
  @pairing.incoming[after.incoming].time - @pairing.incoming[before.incoming].time > 6 * day
}

// `candidates` are in order of time.
fn Aligner.find_fit(
  self,
  i: Int,
  candidates: [Size],
  search: Search,
  strictness: Strictness,
) -> Size? {
  claim if result is some(b) { @fits(i, b, strictness) and @is_on_time(i, b, search.shift) }

  earliest = @pairing.incoming[i].time + search.shift - tolerance
  var found: Size? = none
  for b in candidates[candidates.partition_point(at => @pairing.base[at].time < earliest)..] {
    if not @is_on_time(i, b, search.shift) { break }
    if not (search.after < b < search.before and @fits(i, b, strictness)) { continue }

    // A pasted line isn't the message that it quotes, so it only pairs by its neighbors.
    if is_pasted(@pairing.incoming, i) or is_pasted(@pairing.base, b) { continue }
    if search.reach is :across_summer_time and not @can_move_clock(i, b) { continue }
    found = b
    if not search.is_latest_first { break }
  }

  found
}

// Any "ok" or photo may have a lookalike an hour away, so it has to be in step with a pair too.
fn Aligner.can_move_clock(self, i: Int, b: Int) -> Bool {
  anchor = @anchors.get(@anchors.partition_point(other => other.incoming < i))
  (anchor?.incoming == i and anchor?.base == b)
    or [-1, 1].any(step => @pairing.base_of.get(i + step) is some(some(at)) and at == b + step)
}
