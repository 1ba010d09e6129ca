import ./alignments
import ./helpers/scripts { chat, script }

fn spliced(base: Str, incoming: Str) -> Text {
  (base_messages, incoming_messages) = (chat(base), chat(incoming))
  alignment = alignments.align(base_messages, incoming_messages) else return "not aligned"
  script(splice(alignment, "b.txt"))
}

const three = "0 A a, 10 B b, 30 A c"

test "new messages take the base's clock and nicknames" {
  expect spliced(three, "55 Y z, 60 X a, 70 Y b, 90 X c, 95 Y d, 96 Gran e")
    == "-5 B z, {three}, 35 B d, 36 Gran e"
}

test "identical messages all survive, however many the base had" {
  expect spliced("{three}, 31 A ok", "{three}, 31 A ok, 31 A ok") == "{three}, 31 A ok, 31 A ok"
  expect spliced("{three}, 31 A ok, 31 A ok", "{three}, 31 A ok") == "{three}, 31 A ok, 31 A ok"
}

test "what each phone deleted comes back in order" {
  expect spliced("0 A a, 2 A p, 6 A r, 10 B b, 30 A c", "0 A a, 4 B q, 10 B s, 10 B b, 30 A c")
    == "0 A a, 2 A p, 4 B q, 6 A r, 10 B s, 10 B b, 30 A c"
}

test "the hour that repeats in autumn keeps its order" {
  expect spliced(three, "{three}, 59 A d, 1 B e") == "{three}, 59 A d, 1 B e"
}

test "a photo that was left out gets its caption and every name" {
  expect spliced("{three}, 31 A #, 32 A #a.jpg", "{three}, 31 A #x.jpg the beach, 32 A #y.jpg")
    == "{three}, 31 A #x.jpg the beach, 32 A #a.jpg+y.jpg"
}

test "a notice keeps its first wording" {
  expect spliced("{three}, 31 - You added Bob", "{three}, 31 - Mum added you")
    == "{three}, 31 - You added Bob"
}

test "a caption isn't lost to a copy without one" {
  expect spliced("{three}, 31 A #a.jpg the beach", "{three}, 31 A #")
    == "{three}, 31 A #a.jpg the beach"
}
