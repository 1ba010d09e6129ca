// Messages that were sent without a signal, so that two phones date them differently.
import ./march { joined, lines_on, opening, page_from }

test "a run of delayed messages that lasts for hours isn't taken for a clock" {
  start = opening + ["15 08:00 Ann: Safe flight"]
  ann = start
    + ["15 15:00 Bob: Taking off", "15 15:40 Bob: Over the Alps", "15 16:30 Bob: Landing soon"]
  bob = start
    + ["15 10:00 Bob: Taking off", "15 10:40 Bob: Over the Alps", "15 11:30 Bob: Landing soon"]
  page = page_from([ann, bob + ["16 09:00 Ann: Morning"]])
  expect lines_on(page) == ann + ["16 09:00 Ann: Morning"]
  expect page.contains("Their clocks agree.")
}

test "a message between matching neighbors may be days late" {
  ann = opening + ["16 09:00 Bob: Train is late", "16 10:00 Ann: Glad you're back"]
  bob = opening + ["13 19:00 Bob: Train is late", "16 10:00 Ann: Glad you're back"]
  expect joined([ann, bob]) == ann
}
