// Messages that were sent without a signal, so that two phones date them differently.
import ./helpers/march { around, joined, lines_on, opening, page_from }

test "a run of delayed messages that lasts for hours isn't taken for a clock" {
  start = opening + ["15 08:00 Ann: Safe flight"]
  ann = start
    + ["15 15:00 Bob: Taking off", "15 15:40 Bob: Over the Alps", "15 16:30 Bob: Landing soon"]
  bob = start
    + ["15 10:00 Bob: Taking off", "15 10:40 Bob: Over the Alps", "15 11:30 Bob: Landing soon"]
  page = page_from([ann, bob + ["16 09:00 Ann: Morning"]])
  expect lines_on(page) == ann + ["16 09:00 Ann: Morning"]
  expect page.contains("Their clocks agree.")
}

test "a message between matching neighbors may be days late" {
  ann = opening + ["16 09:00 Bob: Train is late", "16 10:00 Ann: Glad you're back"]
  bob = opening + ["13 19:00 Bob: Train is late", "16 10:00 Ann: Glad you're back"]
  expect joined([ann, bob]) == ann
}

const question = "13 18:20 Ann: Any news Bob?"
const as_typed = "13 18:10 Bob: Train is late"
const as_received = "13 18:40 Bob: Train is late"

test "an overtaken message is there once, where the first export has it" {
  (ann, bob) = (around([question, as_received]), around([as_typed, question]))
  page = page_from([ann, bob])
  expect lines_on(page) == ann
  expect page.contains("bob.txt shares 8 messages with ann.txt, and adds 0.")
  expect joined([bob, ann]) == bob
}

test "an overtaken message is there once, though its export is in another time zone" {
  ann = around([question, as_received])
  bob = around([as_typed, question])
    .map(line => line.replace(" 18:", " 13:").replace(" 19:", " 14:"))
  expect joined([ann, bob]) == ann
}

test "an overtaken message may be 24 hours late, and no more" {
  bob = around([as_typed, question])
  ann = around([question, "14 18:10 Bob: Train is late"])
  expect joined([ann, bob]) == ann

  too_late = "14 18:11 Bob: Train is late"
  expect joined([around([question, too_late]), bob]) == around([as_typed, question, too_late])
}

test "words that one export has twice aren't taken for one overtaken message" {
  (ann, bob) = (around([as_typed, question, as_received]), around([as_typed, question]))
  expect joined([ann, bob]) == ann and joined([bob, ann]) == ann
}
