import ./helpers/arrivals { page_after, parsed }
import ./helpers/march { around, closing, export_text, joined, lines_on, opening }

const code_changed = "13 18:07 Your security code with Dad changed. Tap to learn more."
const carl_added = "13 18:08 Ann added Carl"

test "a notice isn't lost to one of another kind" {
  expect joined([around([code_changed]), around([carl_added])])
    == around([code_changed, carl_added])
}

test "two phones' wordings of one notice are one" {
  ann = around(["13 18:07 You added Carl"])
  expect joined([ann, around([carl_added])]) == ann
}

// Notices that have the same `kind` may be two phones' wordings of one event.
table Sample  | kind: Str  | text: Str {
  added       | "added"    | "Ann added Carl"
  you_added   | "added"    | "You added Carl and Jo left wing"
  were_added  | "added"    | "You were added"
  removed     | "removed"  | "Ann removed Carl"
  removed_you | "removed"  | "Ann removed you"
  left        | "left"     | "Carl left"
  you_left    | "left"     | "You left."
  joined      | "joined"   | "Jo leftwich joined using this group's invite link"
  you_joined  | "joined"   | "You joined using this group's invite link"
  created     | "created"  | "Ann created group \"Who left the security code out\""
  you_created | "created"  | "You created this group"
  code        | "code"     | "Your security code with Dad changed. Tap to learn more."
  dads_code   | "code"     | "Dad's security code changed."
  subject     | "change"   | "Ann changed the subject to \"Carl added a security code here\""
  icon        | "change"   | "You changed this group's icon"
  admin       | "admin"    | "You're now an admin"
  no_admin    | "no admin" | "You're no longer an admin"
  pinned      | "pinned"   | "Ann pinned a message"
  you_pinned  | "I pinned" | "You pinned a message"
}

fn kinds_on_page(ann: [Sample], bob: [Sample]) -> List<Text> {
  ann_lines = ann.map(sample => "13 18:07 {sample.text}")
  bob_lines = bob.map(sample => "13 18:08 {sample.text}")
  joined([opening + ann_lines + closing, opening + bob_lines + closing])
    .filter_map(line => Sample.all.first_where(sample => sample.text == line[9..]))
    .map(sample => copy sample.kind)
}

test "any two notices are one just if they're of one kind, or have the same words" {
  for one in Sample.all {
    for other in Sample.all {
      expected = if one.kind == other.kind { one.kind } else { "{one.kind}, {other.kind}" }
      expect kinds_on_page([one], [other]).join(", ") == expected
    }
  }
}

type Samples = List<Sample> where it.size <= 5

test "whatever notices come together, each kind is there as often as in the export with more" (
  ann: Samples,
  bob: Samples,
) {
  shown = kinds_on_page(ann, bob)
  for kind in Sample.all.map(sample => sample.kind) {
    expect shown.count(its => its == kind)
      == max(ann.count(sample => sample.kind == kind), bob.count(sample => sample.kind == kind))
  }
}

// The second export is an iPhone's.
fn joined_with_iphone(android: [Text], iphone: [Text]) -> List<Text> {
  bracketed = iphone.map(line => "[{line[..2]}/03/2021, {line[3..8]}:10] {line[9..]}\n").join("")
  lines_on(page_after([parsed("ann.txt", export_text(android)), parsed("cat.txt", bracketed)]))
}

test "an iPhone's notices are nobody's words, and its other marked lines keep their senders" {
  android = opening
    + ["13 18:10 Your security code with Bob changed. Tap to learn more.", "13 18:11 Cat was added"]
  iphone = opening + [
    "13 18:10 Bob: \u{200e}Your security code with Bob changed.",
    "13 18:11 Cat: \u{200e}Cat was added",
    "13 18:20 Family: \u{200e}You're now an admin",
    "13 18:30 Bob: \u{200e}Location: https://maps.example/?q=1,2",
    "13 18:31 Bob: \u{200e}This message was deleted.",
    "13 18:32 Bob: Cat was added",
  ]
  expect joined_with_iphone(android, iphone)
    == android + [
      "13 18:20 You're now an admin",
      "13 18:30 Bob: Location: https://maps.example/?q=1,2",
      "13 18:31 Bob: This message was deleted",
      "13 18:32 Bob: Cat was added",
    ]
}

// A pin is of no known kind, so an iPhone's keeps the name that it comes under.
test "every notice of a known kind is the same from an iPhone as from Android" {
  for sample in Sample.all.filter(sample => not sample.kind.contains("pinned")) {
    (android, iphone) =
      (around(["13 18:07 {sample.text}"]), around(["13 18:07 Bob: \u{200e}{sample.text}"]))
    expect joined_with_iphone(android, iphone) == android
    expect joined_with_iphone(around([]), iphone) == android
  }
}

test "whatever event a location, poll, call or deleted message mentions, it keeps its sender" {
  word = Event.all.map(event => copy event.phrase.trim())[each(0..Event.all.size)]
  text = each(
    "Location: https://maps.example/?q=a.{word}.b",
    "Location: Turn {word} here",
    "The {word} bank (Paris): https://places.example/1",
    "POLL: Who {word} it?",
    "Video call, 5 min, 3 {word}",
    "Voice call. 3 {word}",
    "Group call. 3 {word}",
    "Missed group video call. 3 {word}",
    "This message was deleted by admin Jo {word}",
  )
  expect joined_with_iphone(around([]), around(["13 18:07 Bob: \u{200e}{text}"]))
    == around(["13 18:07 Bob: {text}"])
}
