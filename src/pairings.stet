// Records which incoming messages the base already has. Other modules propose pairs, and this one
// refuses any that would let a message vanish.
import ./messages { Message, says, times_said }

// One message's positions in the two lists.
pub data Pair { incoming: Size, base: Size }

pub type Pairing {
  pub readonly base: [Message],
  pub readonly incoming: [Message],
  pub readonly base_of: List<Size?>,      // The partner of each incoming message.
  pub readonly incoming_of: List<Size?>,  // The partner of each base message.
}
  claim @base_of.size == @incoming.size and @incoming_of.size == @base.size
  // A message has at most one partner, so two identical messages never become one.
  claim every i, partner in @base_of {
    if partner is some(b) { b < @incoming_of.size and @incoming_of[b] == i }
  }
  claim every b, partner in @incoming_of {
    if partner is some(i) { i < @base_of.size and @base_of[i] == b }
  }
  // Partners say the same.
  claim every i, partner in @base_of {
    if partner is some(b) {
      b < @base.size and i < @incoming.size and @base[b].says_the_same_as(@incoming[i])
    }
  }
  // So each side has as many paired messages with any one wording.
  claim every wording: Text {
    times_paired(@incoming, @base_of, wording) == times_paired(@base, @incoming_of, wording)
  }

pub fn Pairing.new(base: [Message], incoming: [Message]) -> Pairing {
  Pairing {
    base,
    incoming,
    base_of: List<Size?>.filled(incoming.size, none),
    incoming_of: List<Size?>.filled(base.size, none),
  }
}

// Whether both messages exist, have no partner yet and say the same.
pub fn Pairing.can_pair(self, i: Int, b: Int) -> Bool {
  0 <= i < @incoming.size
    and 0 <= b < @base.size
    and @base_of[i] is none
    and @incoming_of[b] is none
    and @base[b].says_the_same_as(@incoming[i])
}

pub fn Pairing.pair(edit self, i: Int, b: Int) {
  require @can_pair(i, b)

  spec before = self
  @base_of[i] = b
  @incoming_of[b] = i
  prove every wording: Text {
    times_paired(@incoming, @base_of, wording) == times_paired(@base, @incoming_of, wording)
  } by {
    one_more_paired(@incoming, before.base_of, @base_of, i, wording)
    one_more_paired(@base, before.incoming_of, @incoming_of, b, wording)
  }
}

// Only an attachment can lose its partner, so no words are counted differently.
pub fn Pairing.unpair(edit self, i: Size) {
  require i < @incoming.size and @incoming[i].kind is :attachment

  b = @base_of[i] else return
  @base_of[i] = none
  @incoming_of[b] = none
}

pub fn Pairing.size(self) -> Size { @base_of.count(partner => partner is not none) }

pub spec fn times_paired(messages: [Message], partners: [Size?], wording: Text) -> Int {
  range_list(0, messages.size)
    .count(at => partners.get(at) is some(some(_)) and says(messages[at], wording))
}

// How many of the first `count` messages have this wording and no partner.
pub spec fn times_unpaired(
  messages: [Message],
  partners: [Size?],
  wording: Text,
  count: Int,
) -> Int {
  range_list(0, min(count, messages.size))
    .count(at => partners.get(at) is not some(some(_)) and says(messages[at], wording))
}

proof fn one_more_paired(
  messages: [Message],
  before: [Size?],
  after: [Size?],
  at: Int,
  wording: Text,
) {
  require before.size == messages.size, after.size == messages.size, 0 <= at < messages.size
  require before[at] is none, after[at] is not none
  require every other in 0..messages.size { other == at or before[other] == after[other] }
  claim times_paired(messages, after, wording)
    == times_paired(messages, before, wording) + Int(says(messages[at], wording))

  count_differs_at(
    range_list(0, messages.size),
    at,
    k => before.get(k) is some(some(_)) and says(messages[k], wording),
    k => after.get(k) is some(some(_)) and says(messages[k], wording),
  )
}

pub proof fn paired_or_not(messages: [Message], partners: [Size?], wording: Text) {
  claim times_said(messages, wording)
    == times_paired(messages, partners, wording)
      + times_unpaired(messages, partners, wording, messages.size)

  if messages.size > 0 {
    paired_or_not(messages[..messages.size - 1], partners, wording)
  }
}
