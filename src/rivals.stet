// A pair of attachments shows that two names are one person, unless it has a rival: somebody else's
// attachment in the same burst, which could as well have been in that pair.
import ./bursts { attachments_in }
import ./nicknames { Nicknames }
import ./pairings { Pairing }
import ./runs { tolerance }

// Returns the incoming attachments whose pair has a rival.
pub fn contested(pairing: Pairing, shifts: [Int], from_runs: Nicknames) -> Set<Size> {
  contest = Contest { pairing, shifts, from_runs }
  var found = Set<Size>()
  if not contest.has_open_pair() { return found }  // This only saves time.
  for burst in bursts.find(pairing, shifts) {
    rivals = contest.possible_rivals(burst)
    for _, positions in rivals.incoming {
      for i in positions {
        if pairing.base_of[i] is some(b) and contest.has_rival(i, b, rivals) { found.add(i) }
      }
    }
  }

  found
}

type Contest { pairing: read Pairing, shifts: [Int], from_runs: read Nicknames }

// A pair is settled if its senders are already matched. It then has no rival, and is nobody's.
fn Contest.is_settled(self, i: Size, b: Size) -> Bool {
  @from_runs.relation(@pairing.incoming[i].sender, @pairing.base[b].sender) is :matched
}

fn Contest.has_open_pair(self) -> Bool {
  attachments_in(@pairing.incoming)
    .any(i => @pairing.base_of[i] is some(b) and not @is_settled(i, b))
}

// A burst's attachments that are in no settled pair. They're by sender, so that a long album of the
// sender's own can be passed over at once.
data Rivals { incoming: Map<Text, List<Size>>, base: Map<Text, List<Size>> }

fn Contest.possible_rivals(self, burst: bursts.Burst) -> Rivals {
  incoming = burst.incoming.filter(i => not (@pairing.base_of[i] is some(b) and @is_settled(i, b)))
  base = burst.base.filter(b => not (@pairing.incoming_of[b] is some(i) and @is_settled(i, b)))
  Rivals {
    incoming: incoming.group_by(i => copy @pairing.incoming[i].sender),
    base: base.group_by(b => copy @pairing.base[b].sender),
  }
}

fn Contest.has_rival(self, i: Size, b: Size, rivals: Rivals) -> Bool {
  any_from_others(rivals.base, @pairing.base[b].sender, other => @could_pair(i, other))
    or any_from_others(rivals.incoming, @pairing.incoming[i].sender, other => @could_pair(other, b))
}

fn any_from_others(by_sender: Map<Text, List<Size>>, sender: Str, fits: fn(Size) -> Bool) -> Bool {
  by_sender.any((other, positions) => other != sender and positions.any(at => fits(at)))
}

fn Contest.could_pair(self, i: Size, b: Size) -> Bool {
  (ours, theirs) = (@pairing.incoming[i], @pairing.base[b])
  (ours.time + @shifts[i] - theirs.time).abs() <= tolerance
    and theirs.says_the_same_as(ours)
    and @from_runs.relation(ours.sender, theirs.sender).may_be_same
}
