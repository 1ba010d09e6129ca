// A message's file is unsure if it may really be a neighbor's, because the export that named it may
// lack a part of the album. This module decides that at each join, and is the only one to set
// `Message.unsure_files`. The page then prefers a sure file, and only sure ones can reorder an
// album.
import ./albums { Album }
import ./bursts { attachments_in }
import ./messages { Message }
import ./pairings { Pairing }

// The positions in each list of the attachments whose files a join makes unsure.
pub type Unsure { incoming: Set<Size> = Set(), base: Set<Size> = Set() }

pub fn Unsure.new(albums: [Album], pairing: Pairing) -> Unsure {
  var unsure = among_delayed(albums, pairing)
  delayed = copy unsure.incoming
  for album in albums {
    incoming_lacks = album.base.size > album.pairs.size
    base_lacks = album.incoming.size > album.pairs.size
    may_both_lack = if incoming_lacks {
      album.pairs.any(
        pair => lacks_caption(pairing.base[pair.base], pairing.incoming[pair.incoming])
      )
    } else if base_lacks {
      album.pairs.any(
        pair => lacks_caption(pairing.incoming[pair.incoming], pairing.base[pair.base])
      )
    } else {
      album.incoming.any(i => delayed.has(i + 1) or (i > 0 and delayed.has(i - 1)))
    }

    if incoming_lacks or may_both_lack { unsure.incoming.extend(album.incoming) }
    if base_lacks or may_both_lack { unsure.base.extend(album.base) }
  }

  unsure
}

// An attachment that has a partner and is in no album was paired as a delayed one. Two copies that
// each lack a different photo can pass for that.
fn among_delayed(albums: [Album], pairing: Pairing) -> Unsure {
  in_albums = Set.of(albums.flat_map(album => copy album.incoming))
  var unsure = Unsure {}
  for i in attachments_in(pairing.incoming) {
    if pairing.base_of[i] is some(b) and not in_albums.has(i) {
      unsure.incoming.add(i)
      unsure.base.add(b)
    }
  }

  unsure
}

// An export with files has their captions, so one that has this file without it has another photo.
fn lacks_caption(message: Message, partner: Message) -> Bool {
  not message.files.is_empty() and message.text.is_empty() and not partner.text.is_empty()
}

// These two return the message at a position, with its files made unsure if they should be.
pub fn Unsure.base_message(self, pairing: Pairing, b: Size) -> Message {
  if @base.has(b) { with_files_unsure(pairing.base[b]) } else { pairing.base[b] }
}

pub fn Unsure.incoming_message(self, pairing: Pairing, i: Size) -> Message {
  if @incoming.has(i) { with_files_unsure(pairing.incoming[i]) } else { pairing.incoming[i] }
}

fn with_files_unsure(message: Message) -> Message {
  Message { ..message, unsure_files: message.files }
}

// A file is sure if either copy of the attachment is sure of it.
pub fn with_files_of_both(take message: Message, other: Message) -> Message {
  files = message.files + other.files.filter(file => not message.files.has(file))
  unsure_files = files.filter(file => not message.is_sure_of(file) and not other.is_sure_of(file))

  // The sure ones come first, so that they're still preferred if a later join makes them all
  // unsure.
  Message { ..message, files: files.sorted_by(file => unsure_files.has(file)), unsure_files }
}
