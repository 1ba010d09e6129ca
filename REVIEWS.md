# Reviews
These describe the program as it was when each was written. Bugs 1 and 5 of the first review, its first point for the
owner, and bugs 1 and 3 of the second have since been fixed. The owner has settled the rest as the program answers them,
and README.md's limits list those that a family could meet.

## 7 January 2027, at 34a43a7
I ran the built program on made-up exports, and read the page's text. None came from a real phone.

These held up:
- 400 random chats, each cut among up to five phones with their own clocks, date formats and nicknames.
- An export cut short at each of its bytes and then mended, and file names that aren't UTF-8.
- A running watcher, while names.txt was rewritten, replaced, held open, linked and removed, and while folders were
  moved, and a pipe, a looping link and a copy of the history were dropped in.
- 200,000 messages in 120 monthly exports (27 s, and 14 s to restart), and 30 overlapping zips with 3,907 photos (18 s).

### Bugs, worst first
"The lunch lines" are these. A line that's given without a date is from the same day, and in the same form.

    13/03/2021, 18:00 - Hubby: Who's coming to lunch?
    13/03/2021, 18:05 - Hubby: Anybody there
    13/03/2021, 18:06 - Hubby: Bring chairs please

**1. The same zip under a second name puts its photo on somebody else's message.**
- Input: ann.txt is `09:00 - Ann: IMG-20210313-WA0001.jpg (file attached)` and then the lunch lines. Her photo hasn't
  come. bob.zip has a chat.txt with the lunch lines and `19:00 - Bob: IMG-20210313-WA0001.jpg (file attached)`, and his
  own photo of that name. After a run, Ann's message is rightly waiting. Copy bob.zip to "bob (1).zip", or just rename
  it, and run again.
- Right: the page doesn't change (SPEC.md, and rule 2: "not even where photos are looked for").
- Seen: the log says "adds nothing" and then "1 attachment connected". Ann's message shows Bob's photo, marked as
  uncertain. Removing the copy doesn't undo it. It only goes if her own photo comes.

**2. A name with a colon in it gives wrong senders, doubled messages, a lost photo and an unmarked gap.**
- Input: ann.txt is the lunch lines and `18:10 - Bob: on my way`. cat.txt, from a phone with contacts called "ICE: Bob"
  and "ICE: Mum", is the lunch lines, `18:10 - ICE: Bob: on my way` and `18:11 - ICE: Mum: p.jpg (file attached)`.
  p.jpg is beside it.
- Right: "on my way" is there once, and the photo shows (rules 3 and 6).
- Seen: "on my way" is there twice, Bob and Mum are both "ICE", and the page is "waiting for Mum: p.jpg".
- Input: ann.txt is the lunch lines. eve.txt is from a newcomer's iPhone, and the group is called "Smiths: The Sequel".
  Here and below, `<LRM>` is the invisible U+200E that an iPhone writes.

      [14/01/2019, 09:00:10] Smiths: The Sequel: <LRM>Messages and calls are end-to-end encrypted.
      [14/01/2019, 09:00:10] Ann: <LRM>Ann created this group
      [20/06/2023, 09:00:10] Ann: Welcome Eve

- Right: March 2021 to June 2023 is marked as a gap (rule 5), as it is if the group is called "Smiths".
- Seen: no gap is marked. Eve's stretch is headed "14 January 2019 to 20 June 2023", comes before 2021's, and has the
  note about encryption as a message from "Smiths".

**3. A phone's next export silently undoes a line of names.txt.**
- Input: ann.txt is `09:00 - Mum: hi` and the lunch lines. bob.txt is the lunch lines and `19:00 - Mum: dinner`. The
  list is "Mum (in bob.txt) = Gran", and after a run "dinner" is Gran's. Then bob-april.txt comes, which is bob.txt and
  `20:00 - Mum: bed`.
- Right: both are Gran's. The ticket says "their messages, including later ones", and NOTES.md says that a later
  export corrects nothing that's already joined.
- Seen: both are from "Mum (in bob-april.txt)", and nothing says that the line has stopped applying.

**4. A phone's next export can pull apart two exports that were joined.**
- Input: ann.txt is the lunch lines and `19:00 - Ann: See you`. bob.txt is `12:00 - Sis: Morning all`, and then the
  lunch lines five hours earlier, from "Tommo". A run joins them. Then save ann.txt again with one more line,
  `15/03/2021, 09:00 - Ann: Anybody there`.
- Right: the history gains that message, and is otherwise as it was (rules 3 and 5). No export has lost anything.
- Seen: there are two stretches, and the lunch lines show twice. Sis moves from 17:00 to 12:00, and the page says that no
  export covers 13:06 to 18:00. The log only says "continues ann.txt, and takes its place". It takes a thin overlap.

**5. Some of an iPhone's notices are shown as a person's words, and twice.**
- Input: ann.txt is the lunch lines, `18:10 - Your security code with Bob changed.` and `18:11 - Cat was added`.
  cat.txt is the lunch lines in the iPhone's form, and then:

      [13/03/2021, 18:10:10] Bob: <LRM>Your security code with Bob changed.
      [13/03/2021, 18:11:10] Cat: <LRM>Cat was added

- Right: each is there once, as a notice. NOTES.md lists both kinds, and the words are even the same.
- Seen: each is there as a notice, and again as something that Bob or Cat said.

### For the owner to decide
I saw each of these. They follow the rules as written, or the rules don't say, but they could hurt.
- **A line of the list renames that name in every stretch.** If two phones' "Mum"s are two people, "Mum = Susan" makes
  both Susan, and no line can tell them apart.
- **A line that looks right can match nobody, with no complaint:** "~ Eve" where the export has a narrow space after
  the tilde, "Zoë" where it has a combining accent, or a number that was pasted with invisible direction marks. A list
  whose lines end in just a carriage return is silently taken for one line.
- **Starting a new history from exports/, as README.md advises, loses the photos** of zips that have been removed. The
  copies in media/ don't have their names, so the messages wait for good, even if media/ is dropped in too.
- **A wrong photo can show with no mark of doubt.** If Ann's message is waiting, any folder's file of that name is
  taken for hers, unless another message names it. So is the file beside a kept export, over the one beside its repeat.
- **A half-copied or empty photo hides the whole one** that another phone's export has for the same message.
- **A deleted copy in media/ isn't made again,** though the photo is still in the drop folder.
- **Lookalikes can lose a photo or move the clock.** Two phones that each kept a different photo, a minute apart, give
  one. An "ok" that's an hour from another, at an overlap's edge, moved the next message from 21:00 to 22:00.
- **Typed lines such as `20/08/2021, 10:00 - Flight: BA123` become messages** in an Android export too. At its end they
  make it cover the time up to that date, which hides a gap.
- **A document or a location shows twice** if phones word it differently: the caption "menu.pdf" against
  "menu.pdf • 2 pages", or "location:" against "Location:". I wrote those forms from memory, so try real exports.
- **Any file that begins like an export is published for good,** such as a private chat in a zip, or a diary.
- **An export with a title line above it is left out, with exit code 0.** Unless its name ends in .txt, it isn't logged.
- **21-03-13 is read as 21 March 2013,** with no warning.

## 7 January 2027, second review, at 7b897d2
The code hasn't changed, so the five bugs above are still open. I looked where that review didn't, again with made-up
exports and just the page's text. "The lunch lines" are as above.

These held up:
- 2,500 sets of garbled exports, with clocks that jump and years from 1970 to 2999: no panic, and a restart gives the
  same page.
- 180 kills at random moments around a run over zips and folders, and writes that fail partway: the same page each time.
- A running watcher with 20,000 files at once, folders that come and go, and a path of 5,000 bytes. Also file times
  from 1906 to 2445, and quotes in a photo's name.
- 50,000 photos (20 s), three years of weekly zips from one phone (3 s for the last), and 1,000 separate stretches (81 s).
- About 6,000 random chats with albums, in zips, on real time zones. I compared the messages' words, photos, senders and
  order. All but 30 were right. Those that I followed up gave bug 5, and the entry on summer time below.

### Bugs, worst first
**1. If one phone deleted a photo from an album, the page loses it, though another phone has them all.**
- Input: ann.zip comes first. Its chat.txt is the lunch lines, `18:10 - Ann: A2.jpg (file attached)` and the same for
  A3.jpg, since she deleted the first of three photos. bob.zip has the lunch lines and such lines for B1.jpg, B2.jpg and
  B3.jpg. Each zip has its files. A2.jpg has the same bytes as B2.jpg, and A3.jpg as B3.jpg.
- Right: photos 1, 2 and 3 show (rules 1 and 6), as they do if bob.zip comes first. README.md only warns that "a photo
  may land on the wrong one" when one phone kept them all.
- Seen: photos 2, 3 and 3, with no mark of doubt. Photo 1 isn't on the page, though the log says "3 attachments
  connected". If Ann deleted a photo and kept the voice note after it, the note shows twice, once with the lost photo's
  caption.

**2. Summer time adds up from join to join, so the clock gets hours out.**
- Input: a, b, c and d are each three different messages, a minute apart, that were sent from 09:00 in London. These
  four exports come in this order, each with its phone's true times:

      ann.txt   London   a at 13/01/2021 09:00
      syd.txt   Sydney   a at 13/01/2021 20:00, b at 13/07/2021 18:00
      ann2.txt  London   b at 13/07/2021 09:00, "Merry Christmas" at 25/12/2021 00:30, c at 13/01/2022 09:00
      syd2.txt  Sydney   c at 13/01/2022 20:00, d at 13/07/2022 18:00

- Right: all four begin at 09:00 (rule 3), or at worst "an hour out", as NOTES.md allows.
- Seen: a is at 09:00, b and c at 07:00, and d at 05:00, under "Times and names are as in ann.txt". Ann's own ann2.txt is
  "moved 2 h back", so "Merry Christmas" is on 24 December. Each such year adds two hours, or one with London and India.

**3. Where one phone has one name for two people, one's words are shown as the other's.**
- Input: ann.txt is the lunch lines from "Grandpa", and `18:10 - Cousin John: On my way`. bob.txt has those four, all
  from "John", and then `19:00 - John: I passed my driving test`.
- Right: the last isn't given to either as a fact (rule 3), since the overlap shows that Bob's "John" is both of them.
- Seen: Grandpa says "I passed my driving test", and the page says "Its John is Grandpa.", with no doubt.

**4. An attachment never connects if its name has an invisible direction mark.**
- Input: ann.zip has a file whose name is U+200F, U+200F and "menu.pdf". Its chat.txt is the lunch lines and
  `18:10 - Ann: NAME (file attached)`, with just that name. Such names come from Hebrew and Arabic systems. It's the same
  for an iPhone's `<attached: 00000012-+44 7700 900123.vcf>`, with U+202A and U+202C around the number in both places.
- Right: the message links to the file that it names, which is beside it (rule 6).
- Seen: "waiting for menu.pdf", and exit code 0. No copy is made, so the file is lost when the zip is removed.

**5. A notice at the start of an overlap can put a message after its answer.**
- Input: bob.txt comes first, and is the lunch lines with `18:01 - Your security code with Cat changed.` after the first.
  ann.txt is that notice at 17:59, `17:59 - Ann: Hello all`, and the lunch lines.
- Right: "Hello all" is before "Who's coming to lunch?" (rule 3). Ann's export says so, and Bob's doesn't disagree.
- Seen: the page goes 18:00, 18:01, 17:59 "Hello all", 18:05.

### For the owner to decide
I saw each of these. They follow the rules as written, or the rules don't say, but they could hurt.
- **Years out of the group aren't marked as a gap,** even where the export has "You left" in 2021 and then "Ann added
  you" in 2023.
- **A zip that has lost its ".zip" is passed over with no log line,** and exit code 0. A zip whose paths have
  backslashes gives its messages, but its photos wait for good.
- **A stalled copy with zeros in its middle spoils the page for good.** Once the whole export is saved over it, the
  garbled message stays, beside the right ones.
- **A wrong photo can't be taken back.** Remove it and save the right one under that name, and both show.
- **An export of one or two messages can never be joined,** so they show twice for good. README.md's advice, to drop in
  an export that overlaps both, doesn't help.
- **Summer time can double messages.** After a clock change near an overlap's end, each "ok" and photo showed twice, an
  hour apart, since one phone had a notice before them. So did "Ann created group" from a newcomer's phone in India.
- **A mention shows twice** if one export has "@447700900123" and another has the name. I wrote that form from memory.
- **"You left" from a later export reads as the first phone's owner leaving,** since nothing says whose notice it is.
- **A sticker that's sent twice under one file name is marked as uncertain** both times, though there's just one file.
- **A file isn't found if its accents are stored apart from their letters,** as a Mac may do with "Zoë.pdf".
- **Swapping the history for an empty folder while the watcher runs** can leave a new history there that won't open. The
  old one is unharmed.
