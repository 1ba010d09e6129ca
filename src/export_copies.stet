// The history's exports/ folder, which has a copy of each export that's kept. Comparing a new
// export's text with those shows whether it's a part of one, or continues one.
import codec
import io
import sha256
import ./catalogs { Damaged, KeptExport }
import ./exports { Earlier, includes }

pub fn digest(contents: [u8]) -> Text { codec.hex(sha256.sha256(contents)) }

pub fn save_copy(folder: Path, hash: Str, contents: [u8]) {
  io.save("{folder}/exports/{hash}.txt", contents)
}

pub fn read_copy(folder: Path, kept: KeptExport) -> Text {
  contents = io.read("{folder}/exports/{kept.sha256}.txt")
  if digest(contents) != kept.sha256 { fail damaged(kept) }
  exports.plain_text(contents) else fail damaged(kept)
}

fn damaged(kept: KeptExport) -> Damaged { Damaged { file: "exports/{kept.sha256}.txt" } }

// `at` is a position among the kept exports.
pub type Kinship = part_of(at: Size) | continues(at: Size, Earlier) | unrelated

// Being a part of any copy comes first. Of several that the text continues, the last counts.
pub fn kinship(folder: Path, all: [KeptExport], text: Str) -> Kinship {
  var found = Kinship.unrelated
  for at, kept in all {
    kept_text = read_copy(folder, kept)
    if includes(kept_text, text) { return :part_of(at) }
    if includes(text, kept_text) {
      found = :continues(at, Earlier { name: kept.name, size: kept_text.size })
    }
  }

  found
}
