# Reviews

## 7 January 2027, at 34a43a7
I ran the built program on made-up exports, and read the page's text. None came from a real phone.

These held up:
- 400 random chats, each cut among up to five phones with their own clocks, date formats and nicknames.
- An export cut short at each of its bytes and then mended, and file names that aren't UTF-8.
- A running watcher, while names.txt was rewritten, replaced, held open, linked and removed, and while folders were
  moved, and a pipe, a looping link and a copy of the history were dropped in.
- 200,000 messages in 120 monthly exports (27 s, and 14 s to restart), and 30 overlapping zips with 3,907 photos (18 s).

### Bugs, worst first
"The lunch lines" are these. A line that's given without a date is from the same day, and in the same form.

    13/03/2021, 18:00 - Hubby: Who's coming to lunch?
    13/03/2021, 18:05 - Hubby: Anybody there
    13/03/2021, 18:06 - Hubby: Bring chairs please

**1. The same zip under a second name puts its photo on somebody else's message.**
- Input: ann.txt is `09:00 - Ann: IMG-20210313-WA0001.jpg (file attached)` and then the lunch lines. Her photo hasn't
  come. bob.zip has a chat.txt with the lunch lines and `19:00 - Bob: IMG-20210313-WA0001.jpg (file attached)`, and his
  own photo of that name. After a run, Ann's message is rightly waiting. Copy bob.zip to "bob (1).zip", or just rename
  it, and run again.
- Right: the page doesn't change (SPEC.md, and rule 2: "not even where photos are looked for").
- Seen: the log says "adds nothing" and then "1 attachment connected". Ann's message shows Bob's photo, marked as
  uncertain. Removing the copy doesn't undo it. It only goes if her own photo comes.

**2. A name with a colon in it gives wrong senders, doubled messages, a lost photo and an unmarked gap.**
- Input: ann.txt is the lunch lines and `18:10 - Bob: on my way`. cat.txt, from a phone with contacts called "ICE: Bob"
  and "ICE: Mum", is the lunch lines, `18:10 - ICE: Bob: on my way` and `18:11 - ICE: Mum: p.jpg (file attached)`.
  p.jpg is beside it.
- Right: "on my way" is there once, and the photo shows (rules 3 and 6).
- Seen: "on my way" is there twice, Bob and Mum are both "ICE", and the page is "waiting for Mum: p.jpg".
- Input: ann.txt is the lunch lines. eve.txt is from a newcomer's iPhone, and the group is called "Smiths: The Sequel".
  Here and below, `<LRM>` is the invisible U+200E that an iPhone writes.

      [14/01/2019, 09:00:10] Smiths: The Sequel: <LRM>Messages and calls are end-to-end encrypted.
      [14/01/2019, 09:00:10] Ann: <LRM>Ann created this group
      [20/06/2023, 09:00:10] Ann: Welcome Eve

- Right: March 2021 to June 2023 is marked as a gap (rule 5), as it is if the group is called "Smiths".
- Seen: no gap is marked. Eve's stretch is headed "14 January 2019 to 20 June 2023", comes before 2021's, and has the
  note about encryption as a message from "Smiths".

**3. A phone's next export silently undoes a line of names.txt.**
- Input: ann.txt is `09:00 - Mum: hi` and the lunch lines. bob.txt is the lunch lines and `19:00 - Mum: dinner`. The
  list is "Mum (in bob.txt) = Gran", and after a run "dinner" is Gran's. Then bob-april.txt comes, which is bob.txt and
  `20:00 - Mum: bed`.
- Right: both are Gran's. The ticket says "their messages, including later ones", and NOTES.md says that a later
  export corrects nothing that's already joined.
- Seen: both are from "Mum (in bob-april.txt)", and nothing says that the line has stopped applying.

**4. A phone's next export can pull apart two exports that were joined.**
- Input: ann.txt is the lunch lines and `19:00 - Ann: See you`. bob.txt is `12:00 - Sis: Morning all`, and then the
  lunch lines five hours earlier, from "Tommo". A run joins them. Then save ann.txt again with one more line,
  `15/03/2021, 09:00 - Ann: Anybody there`.
- Right: the history gains that message, and is otherwise as it was (rules 3 and 5). No export has lost anything.
- Seen: there are two stretches, and the lunch lines show twice. Sis moves from 17:00 to 12:00, and the page says that no
  export covers 13:06 to 18:00. The log only says "continues ann.txt, and takes its place". It takes a thin overlap.

**5. Some of an iPhone's notices are shown as a person's words, and twice.**
- Input: ann.txt is the lunch lines, `18:10 - Your security code with Bob changed.` and `18:11 - Cat was added`.
  cat.txt is the lunch lines in the iPhone's form, and then:

      [13/03/2021, 18:10:10] Bob: <LRM>Your security code with Bob changed.
      [13/03/2021, 18:11:10] Cat: <LRM>Cat was added

- Right: each is there once, as a notice. NOTES.md lists both kinds, and the words are even the same.
- Seen: each is there as a notice, and again as something that Bob or Cat said.

### For the owner to decide
I saw each of these. They follow the rules as written, or the rules don't say, but they could hurt.
- **A line of the list renames that name in every stretch.** If two phones' "Mum"s are two people, "Mum = Susan" makes
  both Susan, and no line can tell them apart.
- **A line that looks right can match nobody, with no complaint:** "~ Eve" where the export has a narrow space after
  the tilde, "Zoë" where it has a combining accent, or a number that was pasted with invisible direction marks. A list
  whose lines end in just a carriage return is silently taken for one line.
- **Starting a new history from exports/, as README.md advises, loses the photos** of zips that have been removed. The
  copies in media/ don't have their names, so the messages wait for good, even if media/ is dropped in too.
- **A wrong photo can show with no mark of doubt.** If Ann's message is waiting, any folder's file of that name is
  taken for hers, unless another message names it. So is the file beside a kept export, over the one beside its repeat.
- **A half-copied or empty photo hides the whole one** that another phone's export has for the same message.
- **A deleted copy in media/ isn't made again,** though the photo is still in the drop folder.
- **Lookalikes can lose a photo or move the clock.** Two phones that each kept a different photo, a minute apart, give
  one. An "ok" that's an hour from another, at an overlap's edge, moved the next message from 21:00 to 22:00.
- **Typed lines such as `20/08/2021, 10:00 - Flight: BA123` become messages** in an Android export too. At its end they
  make it cover the time up to that date, which hides a gap.
- **A document or a location shows twice** if phones word it differently: the caption "menu.pdf" against
  "menu.pdf • 2 pages", or "location:" against "Location:". I wrote those forms from memory, so try real exports.
- **Any file that begins like an export is published for good,** such as a private chat in a zip, or a diary.
- **An export with a title line above it is left out, with exit code 0.** Unless its name ends in .txt, it isn't logged.
- **21-03-13 is read as 21 March 2013,** with no warning.
