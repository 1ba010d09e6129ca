// An album is one person's attachments, each within two minutes of the next. They all look alike,
// so if a phone deleted one, its export doesn't say which. This pairs two copies of an album as
// well as their captions, times and neighbors allow.
part album_matching

import ./bursts
import ./drop_paths { file_name }
import ./messages { Message }
import ./minutes { Minute }
import ./nicknames { Nicknames }
import ./pairings { Pair, Pairing }
import ./runs { tolerance }
import ./senders { may_pair, senders_may_match }

// Where the two copies are in their lists, each in order.
pub data Album { incoming: List<Size>, base: List<Size>, pairs: List<Pair> }

pub fn find(
  pairing: Pairing,
  shifts: [Int],
  from_runs: Nicknames,
  from_pairs: Nicknames,
) -> List<Album> {
  (in_incoming, in_base) = (pairs_before(pairing.base_of), pairs_before(pairing.incoming_of))
  var albums = List<Album>()
  for burst in bursts.find(pairing, shifts) {
    for own in burst.by_sender(pairing, from_pairs) {
      incoming = items(own.incoming, pairing.incoming, in_incoming, i => shifts[i])
      base = items(own.base, pairing.base, in_base, _ => 0)
      shared_captions = captions(incoming).intersection(captions(base))
      pairs = Matcher { incoming, base, shared_captions, from_runs }.pairs(pairing)
      albums.push(Album {
        incoming: own.incoming,
        base: own.base,
        pairs: pairs.map(pair => Pair {
          incoming: incoming[pair.incoming_item].at,
          base: base[pair.base_item].at,
        }),
      })
    }
  }

  albums
}

// Replaces the pairs that the albums' attachments had with the albums' own.
pub fn pair_again(edit pairing: Pairing, albums: [Album], from_runs: Nicknames) {
  proved require senders_may_match(pairing, from_runs)
  claim pairing.base == old pairing.base and pairing.incoming == old pairing.incoming
  claim senders_may_match(pairing, from_runs)

  for i in albums.flat_map(album => copy album.incoming) { pairing.unpair(i) }
  for Pair { incoming, base } in albums.flat_map(album => copy album.pairs) {
    // allow(slow-guard): The check reads the two messages' texts once more.
    if may_pair(pairing, incoming, base, from_runs) { pairing.pair(incoming, base) }
  }
}
