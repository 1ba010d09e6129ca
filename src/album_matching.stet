// Chooses which attachment in one copy of an album is which in the other.
part of albums

// An attachment, with its time on the base's clock, and how many shared messages that aren't in its
// album come before it and after it.
data Item { at: Size, message: read Message, time: Minute, before: Int, after: Int }

// Has an entry for each position, and one for the end.
fn pairs_before(partners: [Size?]) -> List<Int> {
  var counts: List<Int> = [0]
  for at, partner in partners { counts.push(counts[at] + Int(partner is not none)) }
  counts
}

fn items(
  positions: [Size],
  messages: [Message],
  counts: [Int],
  shift: fn(Size) -> Int,
) -> List<Item> {
  others = counts[messages.size] - positions.sum(at => counts[at + 1] - counts[at])
  var found = List<Item>(), own = 0
  for at in positions {
    (time, before) = (messages[at].time + shift(at), counts[at] - own)
    found.push(Item { at, message: messages[at], time, before, after: others - before })
    own += counts[at + 1] - counts[at]
  }

  found
}

fn captions(items: [Item]) -> Set<Text> {
  Set.of(items.map(item => item.message.wording()).filter(caption => not caption.is_empty()))
}

// What two copies of one attachment usually have in common, but needn't.
type Clue = file_name | neighbors | minute

const clues_by_strength: List<List<Clue>> = [
  [:file_name, :neighbors, :minute],
  [:neighbors, :minute],
  [:file_name, :neighbors],
  [:neighbors],
  [:file_name],
  [:minute],
  [],
]

fn Clue.is_shared(self, ours: Item, theirs: Item) -> Bool {
  match self {
    :file_name => ours.message.files.any(path => {
      theirs.message.files.any(other => file_name(other) == file_name(path))
    })
    :neighbors => ours.before == theirs.before
    :minute => ours.time == theirs.time
  }
}

// Positions within one album, in a Matcher's two lists of items.
data ItemPair { incoming_item: Size, base_item: Size }

type Matcher {
  incoming: [Item],
  base: [Item],
  shared_captions: Set<Text>,
  from_runs: read Nicknames,
}

fn Matcher.pairs(self, pairing: Pairing) -> List<ItemPair> {
  pairs = @pairs_by_caption(pairing)
  if pairs.size < min(@incoming.size, @base.size) { return pairs }

  // One copy has all of the other, which should then be in the same order.
  is_in_order = pairs.is_sorted_by(pair => pair.base_item)
  for clues in clues_by_strength {
    if is_in_order and pairs.all(pair => @is_like(pair.incoming_item, pair.base_item, clues)) {
      break
    }

    if @pairs_in_order(clues) is some(found) { return found }
  }

  pairs
}

// Keeps the pairs that there are, unless one takes a caption that belongs to another.
fn Matcher.pairs_by_caption(self, pairing: Pairing) -> List<ItemPair> {
  var partners = List<Size?>.filled(@incoming.size, none), is_free = List.filled(@base.size, true)
  for i, item in @incoming {
    partner = pairing.base_of[item.at] else continue
    b = @base.partition_point(other => other.at < partner)
    if @base.get(b)?.at == partner and @captions_agree(i, b) {
      partners[i] = b
      is_free[b] = false
    }
  }

  free = List.filled_by(@base.size, b => Size(b)).filter(b => is_free[b])
  for needs_caption in [true, false] {
    for i, edit partner in partners {
      if partner is not none { continue }
      partner = free.first_where(b => {
        is_free[b] and @fits(i, b) and (@captions_agree(i, b) or not needs_caption)
      })

      if partner is some(b) { is_free[b] = false }
    }
  }

  var pairs = List<ItemPair>()
  for i, partner in partners {
    if partner is some(b) { pairs.push(ItemPair { incoming_item: i, base_item: b }) }
  }

  pairs
}

// Pairs all of the shorter copy, or returns none.
fn Matcher.pairs_in_order(self, clues: [Clue]) -> List<ItemPair>? {
  var pairs = List<ItemPair>()
  for at in 0..max(@incoming.size, @base.size) {
    (i, b) = if @incoming.size > @base.size { (at, pairs.size) } else { (pairs.size, at) }
    if i < @incoming.size and b < @base.size and @is_like(i, b, clues) {
      pairs.push(ItemPair { incoming_item: i, base_item: b })
    }
  }

  if pairs.size == min(@incoming.size, @base.size) { pairs } else { none }
}

fn Matcher.is_like(self, i: Size, b: Size, clues: [Clue]) -> Bool {
  @fits(i, b)
    and @captions_agree(i, b)
    and clues.all(clue => clue.is_shared(@incoming[i], @base[b]))
}

fn Matcher.fits(self, i: Size, b: Size) -> Bool {
  (ours, theirs) = (@incoming[i], @base[b])

  // A message from before the overlap is never one from after it.
  is_across = (ours.before == 0 and theirs.after == 0) or (ours.after == 0 and theirs.before == 0)
  ((ours.time - theirs.time).abs() <= tolerance or @have_one_caption(i, b))
    and not is_across
    and theirs.message.says_the_same_as(ours.message)
    and @from_runs.relation(ours.message.sender, theirs.message.sender).may_be_same
}

fn Matcher.have_one_caption(self, i: Size, b: Size) -> Bool {
  caption = @incoming[i].message.wording()
  not caption.is_empty() and caption == @base[b].message.wording()
}

// An export may leave a caption out, but not one that it has on another attachment.
fn Matcher.captions_agree(self, i: Size, b: Size) -> Bool {
  (ours, theirs) = (@incoming[i].message.wording(), @base[b].message.wording())
  ours == theirs or not (@shared_captions.has(ours) or @shared_captions.has(theirs))
}
