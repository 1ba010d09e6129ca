// Records which incoming messages the base already has. Other modules propose pairs, and this one
// refuses any that would let a message vanish.
import ./messages { Message }

pub type Pairing {
  pub readonly base: [Message],
  pub readonly incoming: [Message],
  pub readonly base_of: List<Size?>,      // The partner of each incoming message.
  pub readonly incoming_of: List<Size?>,  // The partner of each base message.
}
  claim @base_of.size == @incoming.size and @incoming_of.size == @base.size
  // A message has at most one partner, so two identical messages never become one.
  claim every i, partner in @base_of {
    if partner is some(b) { b < @incoming_of.size and @incoming_of[b] == i }
  }
  claim every b, partner in @incoming_of {
    if partner is some(i) { i < @base_of.size and @base_of[i] == b }
  }
  // Partners say the same.
  claim every i, partner in @base_of {
    if partner is some(b) {
      b < @base.size and i < @incoming.size and @base[b].says_the_same_as(@incoming[i])
    }
  }

pub fn Pairing.new(base: [Message], incoming: [Message]) -> Pairing {
  Pairing {
    base,
    incoming,
    base_of: List<Size?>.filled(incoming.size, none),
    incoming_of: List<Size?>.filled(base.size, none),
  }
}

// Whether both messages exist, have no partner yet and say the same.
pub fn Pairing.can_pair(self, i: Int, b: Int) -> Bool {
  0 <= i < @incoming.size
    and 0 <= b < @base.size
    and @base_of[i] is none
    and @incoming_of[b] is none
    and @base[b].says_the_same_as(@incoming[i])
}

pub fn Pairing.pair(edit self, i: Int, b: Int) {
  require @can_pair(i, b)

  @base_of[i] = b
  @incoming_of[b] = i
}

pub fn Pairing.size(self) -> Size { @base_of.count(partner => partner is not none) }
