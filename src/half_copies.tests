// Exports and photos whose copies stalled, before or after the whole one came.
import server/scenarios { write_file }
import ./helpers/machine { page, pictures, run_once }
import ./helpers/sunday { ann, bob, joined, said, with_ann, with_photo }

// A copy to a network disk may set the file's size first, so the part that it hasn't reached is
// zeros.
fn cut_short(whole: Str, size: Int, is_padded: Bool) -> Text {
  whole[..size] + if is_padded { "\u{0}".repeat(whole.size - size) } else { "" }
}

test "a copy that was cut short leaves no trace once it's whole" with scenarios {
  with_ann(() => {
    write_file("drop/bob.txt", bob[..each(0..bob.size)])
    run_once()
    write_file("drop/bob.txt", bob)
    write_file("drop/stalled.txt", ann[..ann.size - 4])
    run_once()
    expect said() == joined
  })
}

test "an export that stalled at its full size leaves no trace once it's whole" with scenarios {
  with_ann(() => {
    write_file("drop/bob.txt", cut_short(bob, 65, is_padded: true))
    run_once()
    write_file("drop/bob.txt", bob)
    run_once()
    expect said() == joined
  })
}

test "a photo replaces the start of itself, but not another photo" with scenarios {
  with_ann(() => {
    write_file("drop/new.txt", with_photo)
    for contents in ["", "the s", "the sea", "a dog"] {
      write_file("drop/IMG-1.jpg", contents)
      run_once()
    }

    expect pictures().sorted() == ["a dog", "the sea"] and page().contains("uncertain")
  })
}

fn check_photo_copies(copies: [Text], whole: Str) {
  with_ann(() => {
    write_file("drop/new.txt", with_photo)
    for contents in copies {
      write_file("drop/IMG-1.jpg", contents)
      run_once()
    }

    expect pictures() == [whole] and not page().contains("uncertain")
  })
}

test "a photo that stalled at its full size leaves no trace once it's whole" with scenarios {
  check_photo_copies([cut_short("the sea", 3, is_padded: true), "the sea"], "the sea")
}

test "a second copy of a photo that's never finished changes nothing" with scenarios {
  check_photo_copies(["the sea", "the"], "the sea")
}

type Stall { size: u8, is_padded: Bool }
type Stalls = List<Stall> where it.size <= 2

fn copies_of(whole: Str, before: [Stall], after: [Stall]) -> List<Text> {
  before.map(stall => stall.of(whole)) + [copy whole] + after.map(stall => stall.of(whole))
}

fn Stall.of(self, whole: Str) -> Text { cut_short(whole, Int(@size) % whole.size, @is_padded) }

test "however its copies stall, an export is there just once" (before: Stalls, after: Stalls)
    with scenarios {
  with_ann(() => {
    run_once()
    for contents in copies_of(bob, before, after) {
      write_file("drop/bob.txt", contents)
      run_once()
    }

    expect said() == joined
  })
}

test "however its copies stall, just the whole photo is shown" (before: Stalls, after: Stalls)
    with scenarios {
  whole = "the\u{0}sea\u{0}"
  check_photo_copies(copies_of(whole, before, after), whole)
}
