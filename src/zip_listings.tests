import ./zip_records { Sums }

fn listed(name: [u8], size: Size = 0) -> Entry {
  sums = Sums { crc: 0, packed_size: 0, size }
  Entry { name, method: :deflated, sums, is_link: false, start: 0 }
}

fn all_listed(names: Str) -> List<Entry> { names.words().map(name => listed(name)) }

fn refusal_of(names: Str) -> Refusal? { refusal(all_listed(names), 1000) }

test refusal_of {
  ""                    => none
  "a A b/a a.. ..a/..." => none
  "a/ a/ a/b"           => none
  "a b a"               => :repeated_path
  "a/b ./a//b"          => :repeated_path
  ".a .a"               => :repeated_path
  "a /b"                => :outside_path
  "../a"                => :outside_path
  "a/../b"              => :outside_path
  "a/.."                => :outside_path
  "../"                 => :outside_path
}

fn refusal_by_size(first: Size, second: Size, zip_size: Size) -> Refusal? {
  refusal([listed("a", first), listed(".b", second)], zip_size)
}

test refusal_by_size {
  50_000_000, 50_000_000, 1000        => none
  50_000_000, 50_000_001, 1000        => :too_large
  200_000_000, 0, 2_000_000           => none
  200_000_000, 1, 2_000_000           => :too_large
  1 << 56, 1 << 56, 1_000_000_000_000 => :too_large
}

fn paths(entries: [Entry]) -> List<Text> { files(entries).map(((path, _)) => copy path) }

test "folders, links and ignored names are passed over" {
  entries = all_listed("a/ ./a//b .old/c __MACOSX/._b d.part e.tmp/f g~ ./")
  expect paths(entries + [Entry { ..listed("link"), is_link: true }]) == ["a/b"]
}

test "files come in the order of their paths' bytes, even those that aren't UTF-8" {
  expect paths(all_listed("é b a/z a.txt Z") + [listed([0x80])])
    == ["Z", "a.txt", "a/z", "b", system.decode_file_name([0x80]), "é"]
}
