// Overlaps that can't settle who is who.
import ./attachments { Attachment }
import ./exports
import ./histories { History }
import ./march { export_text, lines_on, opening, page_from }
import ./page

fn lunch(sender: Str) -> List<Text> { opening.map(line => line.replace("Ann", sender)) }

fn senders(html: Str) -> Text {
  lines_on(html).map(line => copy line[9..].cut(':').0).join(", ")
}

test "a name that one phone has for two people is taken for neither" {
  ann = lunch("Grandpa") + ["13 18:10 Cousin John: On my way"]
  bob = lunch("John") + ["13 18:10 John: On my way", "13 19:00 John: I passed my driving test"]
  html = page_from([ann, bob])
  expect senders(html) == "Grandpa, Grandpa, Grandpa, Cousin John, John"
  expect not html.contains("Its John is")
}

test "two names that no export tells apart may be one person" {
  early: List<Text> = ["13 10:00 Ann: Anyone up", "13 10:05 Ann: I have news"]
  wine = "I'll bring wine"
  (ann, bob) = (early + lunch("Hubby"), lunch("Hubby") + ["13 19:00 Sis: {wine}"])
  carl = ann.map(line => line.replace("Ann:", "Annie:"))
    + ["13 19:00 Annie: {wine}", "13 20:00 Annie: On the train"]
  html = page_from([ann, bob, carl])
  expect senders(html) == "Ann, Ann, Hubby, Hubby, Hubby, Sis, Ann"
  expect html.contains("Its Annie is Ann.")
}

// The exports arrive in this order, as ann.txt and bob.txt, and IMG-1.jpg is beside them.
fn page_with_photo(all: [List<Text>]) -> Text {
  var history = History.new()
  for at, lines in all {
    export = exports.parse(["ann.txt", "bob.txt"][at], export_text(lines))
    _ = history.add(export else panic("it's an export"))
  }

  page.render(history, [Attachment { path: "IMG-1.jpg", sha256: "beard" }]).into_text()
}

const left_out = "(attachment left out of the export) "

test "a photo that could be either of two people's goes to its sender's name, and shows no more" {
  lovely = "13 18:30 Hubby: Lovely"
  ann = lunch("Hubby") + ["13 18:07 Mum: <Media omitted>", "13 18:07 Dad: <Media omitted>", lovely]
  bob = lunch("Hubby")
    + ["13 18:07 Dad: IMG-1.jpg (file attached)", lovely, "13 19:00 Dad: I have shaved"]
  html = page_with_photo([ann, bob])
  expect lines_on(html)[3..] == [
    "13 18:07 Mum: {left_out}",
    "13 18:07 Dad: [beard.jpg]",
    lovely,
    "13 19:00 Dad (in bob.txt): I have shaved",
  ]
  expect not html.contains("Its Dad is")
}
