// An album is one person's attachments, each within two minutes of the next. They all look alike,
// so if a phone deleted one, its export doesn't say which. This pairs two copies of an album as
// well as their captions, times and neighbors allow, and says which copy lacks a part.
import ./bursts { attachments_in }
import ./keeping {
  Places, extends, extends_at, has_all_at, has_all_of, keeps_itself, keeps_through,
}
import ./messages { Message, file_name }
import ./minutes { Minute }
import ./nicknames { Nicknames }
import ./pairings { Pairing }
import ./runs { tolerance }
import ./senders { may_pair, senders_may_match }

// Positions in the two lists, each in order. A pair has the incoming position first.
pub data Album { incoming: List<Size>, base: List<Size>, pairs: List<(Size, Size)> }

// The attachments whose own list may lack a part of their album, so that their pairs are guesses.
pub data Partial { incoming: Set<Size> = Set(), base: Set<Size> = Set() }

pub fn find(
  pairing: Pairing,
  shifts: [Int],
  from_runs: Nicknames,
  from_pairs: Nicknames,
) -> List<Album> {
  (in_incoming, in_base) = (pairs_before(pairing.base_of), pairs_before(pairing.incoming_of))
  var albums = List<Album>()
  for burst in bursts.find(pairing, shifts) {
    for own in burst.by_sender(pairing, from_pairs) {
      incoming = items(own.incoming, pairing.incoming, in_incoming, i => shifts[i])
      base = items(own.base, pairing.base, in_base, _ => 0)
      shared_captions = captions(incoming).intersection(captions(base))
      pairs = Matcher { incoming, base, shared_captions, from_runs }.pairs(pairing)
      albums.push(Album {
        incoming: own.incoming,
        base: own.base,
        pairs: pairs.map(((i, b)) => (own.incoming[i], own.base[b])),
      })
    }
  }

  albums
}

// Replaces the pairs that the albums' attachments had with the albums' own.
pub fn pair_again(edit pairing: Pairing, albums: [Album], from_runs: Nicknames) {
  proved require senders_may_match(pairing, from_runs)
  claim pairing.base == old pairing.base and pairing.incoming == old pairing.incoming
  claim senders_may_match(pairing, from_runs)

  for i in albums.flat_map(album => copy album.incoming) { pairing.unpair(i) }
  for (i, b) in albums.flat_map(album => copy album.pairs) {
    // allow(slow-guard): The check reads the two messages' texts once more.
    if may_pair(pairing, i, b, from_runs) { pairing.pair(i, b) }
  }
}

pub fn partial(albums: [Album], pairing: Pairing) -> Partial {
  // Two copies that each lack a different photo can pass for one that was delayed.
  in_albums = Set.of(albums.flat_map(album => copy album.incoming))
  var found = Partial {}
  for i in attachments_in(pairing.incoming) {
    if pairing.base_of[i] is some(b) and not in_albums.has(i) {
      found.incoming.add(i)
      found.base.add(b)
    }
  }

  delayed = copy found.incoming
  for album in albums {
    (incoming_lacks, base_lacks) =
      (album.base.size > album.pairs.size, album.incoming.size > album.pairs.size)
    may_both_lack = if incoming_lacks {
      album.pairs.any(((i, b)) => lacks_caption(pairing.base[b], pairing.incoming[i]))
    } else if base_lacks {
      album.pairs.any(((i, b)) => lacks_caption(pairing.incoming[i], pairing.base[b]))
    } else {
      album.incoming.any(i => delayed.has(i + 1) or (i > 0 and delayed.has(i - 1)))
    }

    if incoming_lacks or may_both_lack { found.incoming.extend(album.incoming) }
    if base_lacks or may_both_lack { found.base.extend(album.base) }
  }

  found
}

// An export with files has their captions, so one that has this file without it has another photo.
fn lacks_caption(message: Message, partner: Message) -> Bool {
  not message.files.is_empty() and message.text.is_empty() and not partner.text.is_empty()
}

// Exports that each lack a part of an album can only guess at its order. Returns the base with each
// such album in the order of a whole incoming copy, or none if that would change nothing.
pub fn reordered_base(albums: [Album], pairing: Pairing) -> List<Message>? {
  claim if result is some(reordered) {
    has_all_of(reordered, pairing.base) and extends(reordered, pairing.base)
  }

  swaps = swaps_for(albums, pairing)
  if swaps.is_empty() { none } else { swapped(pairing.base, swaps) }
}

fn swaps_for(albums: [Album], pairing: Pairing) -> List<(Size, Size)> {
  var found = List<(Size, Size)>()
  for album in albums {
    if not album.has_better_order(pairing) { continue }
    var order = copy album.base
    for at, (_, b) in album.pairs {
      from = at + (order[at..].find(b) else panic("it hasn't been placed yet"))
      if from != at { found.push((album.base[at], album.base[from])) }
      order.swap(at, from)
    }
  }

  found
}

// Where both copies are whole, the base's order stands.
fn Album.has_better_order(self, pairing: Pairing) -> Bool {
  is_base_whole = @base.size == @incoming.size and @base.all(b => pairing.base[b].has_sure_file())
  @pairs.size == @base.size
    and not is_base_whole
    and @incoming.all(i => pairing.incoming[i].has_sure_file())
    and @base.all(b => pairing.base[b].sender == pairing.base[@base[0]].sender)
}

// The captions and files change places, and the times stay.
fn swapped(messages: [Message], swaps: [(Size, Size)]) -> List<Message> {
  claim has_all_of(result, messages) and extends(result, messages)

  var reordered = messages.list()
  proof keeps_itself(messages)
  for (one, other) in swaps {
    spec before = reordered
    swap_contents(edit reordered, one, other)
    proof keeps_through(reordered, before, messages)
  }

  reordered
}

fn swap_contents(edit messages: [Message], one: Size, other: Size) {
  require one < messages.size and messages[one].kind is :attachment
  require other < messages.size and messages[other].kind is :attachment
  claim has_all_of(messages, old messages) and extends(messages, old messages)

  (first, second) = (messages[one], messages[other])
  messages[one] = Message { ..second, time: first.time, sender: first.sender }
  messages[other] = Message { ..first, time: second.time, sender: second.sender }

  spec same = Places { list: range_list(0, messages.size) }
  spec moved = Places {
    list: same.list.map(at => if at == one { other } else if at == other { one } else { at }),
  }

  prove extends_at(messages, old messages, same.list)
  prove has_all_at(messages, old messages, moved.list)
}

// An attachment, with its time on the base's clock, and how many shared messages that aren't in its
// album come before it and after it.
data Item { at: Size, message: read Message, time: Minute, before: Int, after: Int }

// Has an entry for each position, and one for the end.
fn pairs_before(partners: [Size?]) -> List<Int> {
  var counts: List<Int> = [0]
  for at, partner in partners { counts.push(counts[at] + Int(partner is not none)) }
  counts
}

fn items(
  positions: [Size],
  messages: [Message],
  counts: [Int],
  shift: fn(Size) -> Int,
) -> List<Item> {
  others = counts[messages.size] - positions.sum(at => counts[at + 1] - counts[at])
  var found = List<Item>(), own = 0
  for at in positions {
    (time, before) = (messages[at].time + shift(at), counts[at] - own)
    found.push(Item { at, message: messages[at], time, before, after: others - before })
    own += counts[at + 1] - counts[at]
  }

  found
}

fn captions(items: [Item]) -> Set<Text> {
  Set.of(items.map(item => item.message.wording()).filter(caption => not caption.is_empty()))
}

// What two copies of one attachment usually have in common, but needn't.
type Clue = file_name | neighbors | minute

const clues_by_strength: List<List<Clue>> = [
  [:file_name, :neighbors, :minute],
  [:neighbors, :minute],
  [:file_name, :neighbors],
  [:neighbors],
  [:file_name],
  [:minute],
  [],
]

fn Clue.is_shared(self, ours: Item, theirs: Item) -> Bool {
  match self {
    :file_name => ours.message.files.any(path => {
      theirs.message.files.any(other => file_name(other) == file_name(path))
    })
    :neighbors => ours.before == theirs.before
    :minute => ours.time == theirs.time
  }
}

// Its pairs are positions in these two lists of items.
type Matcher {
  incoming: [Item],
  base: [Item],
  shared_captions: Set<Text>,
  from_runs: read Nicknames,
}

fn Matcher.pairs(self, pairing: Pairing) -> List<(Size, Size)> {
  pairs = @pairs_by_caption(pairing)
  if pairs.size < min(@incoming.size, @base.size) { return pairs }

  // One copy has all of the other, which should then be in the same order.
  is_in_order = pairs.is_sorted_by(((_, b)) => b)
  for clues in clues_by_strength {
    if is_in_order and pairs.all(((i, b)) => @is_like(i, b, clues)) { break }
    if @pairs_in_order(clues) is some(found) { return found }
  }

  pairs
}

// Keeps the pairs that there are, unless one takes a caption that belongs to another.
fn Matcher.pairs_by_caption(self, pairing: Pairing) -> List<(Size, Size)> {
  var partners = List<Size?>.filled(@incoming.size, none), is_free = List.filled(@base.size, true)
  for i, item in @incoming {
    partner = pairing.base_of[item.at] else continue
    b = @base.partition_point(other => other.at < partner)
    if @base.get(b)?.at == partner and @captions_agree(i, b) {
      partners[i] = b
      is_free[b] = false
    }
  }

  free = List.filled_by(@base.size, b => Size(b)).filter(b => is_free[b])
  for needs_caption in [true, false] {
    for i, edit partner in partners {
      if partner is not none { continue }
      partner = free.first_where(b => {
        is_free[b] and @fits(i, b) and (@captions_agree(i, b) or not needs_caption)
      })

      if partner is some(b) { is_free[b] = false }
    }
  }

  List.filled_by(partners.size, i => (Size(i), partners[i])).filter_map(((i, b)) => (i, try b))
}

// Pairs all of the shorter copy, or returns none.
fn Matcher.pairs_in_order(self, clues: [Clue]) -> List<(Size, Size)>? {
  var pairs = List<(Size, Size)>()
  for at in 0..max(@incoming.size, @base.size) {
    (i, b) = if @incoming.size > @base.size { (at, pairs.size) } else { (pairs.size, at) }
    if i < @incoming.size and b < @base.size and @is_like(i, b, clues) { pairs.push((i, b)) }
  }

  if pairs.size == min(@incoming.size, @base.size) { pairs } else { none }
}

fn Matcher.is_like(self, i: Size, b: Size, clues: [Clue]) -> Bool {
  @fits(i, b)
    and @captions_agree(i, b)
    and clues.all(clue => clue.is_shared(@incoming[i], @base[b]))
}

fn Matcher.fits(self, i: Size, b: Size) -> Bool {
  (ours, theirs) = (@incoming[i], @base[b])

  // A message from before the overlap is never one from after it.
  is_across = (ours.before == 0 and theirs.after == 0) or (ours.after == 0 and theirs.before == 0)
  ((ours.time - theirs.time).abs() <= tolerance or @have_one_caption(i, b))
    and not is_across
    and theirs.message.says_the_same_as(ours.message)
    and @from_runs.may_be_same(ours.message.sender, theirs.message.sender)
}

fn Matcher.have_one_caption(self, i: Size, b: Size) -> Bool {
  caption = @incoming[i].message.wording()
  not caption.is_empty() and caption == @base[b].message.wording()
}

// An export may leave a caption out, but not one that it has on another attachment.
fn Matcher.captions_agree(self, i: Size, b: Size) -> Bool {
  (ours, theirs) = (@incoming[i].message.wording(), @base[b].message.wording())
  ours == theirs or not (@shared_captions.has(ours) or @shared_captions.has(theirs))
}
