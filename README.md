# One Long Family Chat
Each phone in a family has only a part of the group chat. This program watches a shared folder for WhatsApp
exports, and splices them into one history that you read in a browser. The exports may overlap, come from Android or
iPhone, and use different nicknames, time zones and date formats. Photos join their messages whenever they turn up,
and periods that no export covers are marked.

## Running it
It needs Linux. `stet build` writes the program to tmp/main. Give it the folder that people drop their exports in,
and a folder for the history. It takes the oldest file first, so this example dates the sample's files in order:

    touch sample/ann/chat.txt sample/bob/_chat.txt sample/gran.txt
    tmp/main sample tmp/history --once

After five seconds it prints:

    ann/chat.txt: kept as a stretch of its own
    bob/_chat.txt shares 4 messages with ann/chat.txt, and adds 4. Its times were moved 5 h forward. Its Pops is Dad. Its Sis is Ann. Its Robert is Bob.
    gran.txt: kept as a stretch of its own

Open tmp/history/index.html. Ann's and Bob's exports overlap, so they're now one *stretch*, with the clock and names
of the one that came first. Gran's shares nothing with them, so it's a second stretch, after a marked gap.

Without `--once` it keeps watching until you press Ctrl-C. Try saving any photo as sample/00000012-PHOTO.jpg, and
reload the page a few seconds later.

- Save an export under any name, or save a phone's zip just as it is. If you unzip one, give it a subfolder of its
  own, since two phones can give the same name to different photos.
- A file is read once it has stayed the same for five seconds (`--settle 30s` changes that) and, where Linux can tell,
  nobody has it open for writing.
- The history folder keeps its own copies of exports and photos, so it's the one to back up. Once a zip's messages
  and photos show, it can be removed or overwritten. Leave a zip of only photos until their messages have come.
- A zip that's damaged, unsafe or needs a password is refused whole, and the log says why.
- The exit code is 2 for a wrong option. It's 1 if the program can't go on, or if `--once` had to leave out a file or a
  line of names.txt.

NOTES.md has the finer rules.

## Saying what people are called
A stretch calls everyone what its first phone did. To put that right, save a list in UTF-8 as names.txt, at the top
of the drop folder. Each line has the name that the page shows without the list, and then the one that you want:

    Hubby = Tom
    +44 7700 900123 = Gran
    Hubby (in dora.txt) = Ed

A phone number's line applies everywhere. But another phone's "Hubby" may be another man, so a nickname's line only
applies in the first stretch to arrive in which that name sent a message. To reach another stretch, add the export
that its "Times and names are as in" gives, as the third line does.

The names last only while the list is in the drop folder, so back it up too.

## Limits that you may meet
**Messages**
- **Some things can show twice.** That happens to an edited message, and to a document, location, mention or unusual
  notice that two phones word differently. It can happen if a phone's clock is over two minutes out, or has just
  changed. A message that was sent without a signal can show twice if it's a photo, has words that are repeated, was
  over 24 hours late, or is at the edge of an export.
- **Separate stretches may share a few messages.** An export that overlaps both well will join them. An export of one
  or two messages can never be joined, so don't drop one in.
- **Lookalikes can become one.** If somebody sent two photos or said "ok" twice, close together, and each phone kept a
  different one, the page has just one. Words that were said twice in 24 hours can merge in the same way, and so can
  two notices of one kind within two minutes.
- **Pasted or typed lines that look like an export's** show as messages of their own. They may show twice, or hide
  a gap.
- **Notices can mislead.** One at the start of an overlap can put a message after its answer. "You left" doesn't say
  whose phone it's from, and years out of the group aren't marked as a gap.
- **Another chat's export can't be taken out,** and nor can any file that begins like one, even if it was an
  attachment or in a zip. Keep those out of the drop folder.

**Times**
- **Summer time can put times hours out,** since the error adds up if phones in two countries take turns. A lookalike
  at an overlap's edge can also move the rest of its export by an hour. To correct that, start a new history, and
  first drop in an export that spans that time.
- **A phone's next export can undo a thin join,** if it repeats the words of one of the few shared messages.
- **A two-digit year that comes first is misread,** so that 21-03-13 is 21 March 2013. Set the phone to another date
  format before you export.

**Names**
- **One name for two people** is only noticed if both speak in the overlap. Otherwise it's taken for the one who did.
- **A colon in a contact's or the group's name,** as in "ICE: Bob", gives wrong senders and doubled messages, and can
  lose a photo or hide a gap. Rename it on the phone before you export.
- **A line of names.txt can match nobody, with no complaint.** Copy its left side from the page, since capitals,
  accents and invisible marks count, and don't end lines with just a carriage return. If a line names an export, change
  it when a longer export under another name takes that one's place.

**Photos**
- **An album needs one phone that kept all of it, with its files.** Otherwise a photo may be missing or misplaced, as
  it may if the phones' times for it are over two minutes apart. If two exports that each lack a part come before the
  whole one, a caption or a blank may be left over.
- **A waiting message takes any folder's file of that name,** perhaps with no warning, and a wrong photo can't be
  taken back. Put photos beside the export that the page names, and don't unzip a copy beside another phone's export.
- **A photo that comes again with a repeated export** doesn't count in a folder, so a new export there that names it too
  waits for it. In a zip, the new export gets it. Give each export a folder of its own, with its photos.
- **A half-copied photo** can hide another phone's whole one. Save it again in the same place.
- **A file isn't found** if its name has an invisible direction mark, or accents that are stored apart from their
  letters, as on a Mac. Keep the zip of any message that's still waiting.
- **A sticker that's sent twice** under one file name is marked as uncertain.
- **A missing copy in media/** isn't made again. Restore it from a backup.

**Files**
- **Some files are passed over with exit code 0:** a zip that has lost its ".zip", an export with a title line above
  its first message, and the photos of a zip whose paths have backslashes.
- **A zip that's overwritten or removed too soon** leaves its messages out, or waiting for their photos. Save it again
  under the same name. Until then, media/ may have copies that the page doesn't show.
- **A copy that stalled with zeros in its middle** leaves a garbled message, which only a new history gets rid of.

To start a new history, stop the watcher, keep the old history, and give it an empty folder. The old exports/ has each
export's text, but the photos in media/ have lost their names. So keep the original zips and photos.

## What's proved
These hold for every input, once an export has been read into messages.

- **Nothing that was said is lost.** However many joins follow, the history has each message's words, or its caption
  and file names, and two messages of one export never become one. A notice or an @mention may be in another phone's
  wording. An export is only set aside for one that begins with its whole text, but that the longer text reads as the
  same messages and more is only tested.
- **The page shows every message in the history,** in order, with its time of day, its sender and its words. Its dates,
  and that it's saved after each export, are only tested.
- **The same export adds no message,** under any name. That this survives a restart, and that its photos change
  nothing either, is only tested.
- **No clock shift is guessed.** Exports are only joined if they share three messages that neither repeats nearby, and
  whose times differ by one amount, give or take two minutes. Each shift is measured from a shared message, or is whole
  hours from such a shift, for summer time. An export that isn't joined keeps its own times.
- **Repeated words never join a stretch whose dates are unclear,** whichever stretch came first. Words that it shows
  as more than one text message, however far apart, don't count toward those three. Noticing that dates are unclear is
  only tested.
- **A join keeps the first stretch's order, times and senders, and leaves each of its captions and files with its
  sender.** This is proved of one join at a time. When a longer export takes an earlier one's place, the joins are made
  afresh, and may come out differently.
- **Just the gaps are marked.** The page marks every minute between stretches that none of them covers, and no other.
  That a joined stretch covers just what its exports did is only tested.
- **A message is only matched with a file that has the name it gives.** Copying that file and showing it are only
  tested.
- **No export or photo is read from a zip until it has passed its checks.** One that lists a path twice, has a path that
  leads outside it or declares too large a size never passes. Noticing damage, and that a zip is unchanged since it
  passed, is only tested.
- **The list of names leaves each message's time of day, words and order alone,** and each sender has the name that
  their line gives. Reading the list's lines and comparing names are only tested.

`stet prove --list-claims` gives the exact claims, and some finer ones.

## What's only tested
Everything else is only tested. That includes reading exports and zips, choosing between days and months, finding an
overlap, and working out who is who. It also includes which messages are taken for one, where a new message goes,
which shift it gets, putting an album in order, waiting for a file to settle, and surviving a crash.

The tests cut generated chats into exports, with deletions, delays and odd names, and compare the page with the
truth. A simulated machine tries kills, power cuts and a failing disk. The scripts in test/ give the built program real
files and signals, a decade of 200,000 messages, and a zip of a gigabyte. slow/over_4_gb.py is run by hand. Every export
in the tests is made up, and none came from a real phone. The page's text is tested, but not how it looks.

Some things are checked as it runs. It can only read the drop folder, and only write in the history. A kept export is
checked against its hash whenever it's read, and a zip's file against its checksum whenever it's copied.

## The code
Run `stet prove --thorough` and `stet test --thorough --scripts` before you land a change.

| In src/ | What it does |
|-|-|
| main, watcher, settling | Watch the drop folder, and take each file once it has settled |
| dropped, sources, drop_paths | Read the dropped files, and work with their paths |
| zips, zip_listings, zip_reading, zip_records | Check and read a zip |
| exports, stamps, bodies, notices, messages, minutes | Read an export into messages |
| histories, joining, splicing | Join exports into stretches |
| alignments | Lines up two lists of messages, with the next three rows |
| runs, pairings, aligners, searching, overtaking | Pair the messages that both have, and find the clock shifts |
| senders, nicknames, rivals, casts, phone_numbers | Work out who is who |
| bursts, albums, album_matching, unsure_files, reordering | Pair the photos of an album, and put it in order |
| archives, catalogs, export_copies, media | Keep the history folder |
| attachments, repeats | Choose each message's photo, and pass over those that came with a repeat |
| name_lists, names, suffixes | Read the list of names, and say what each sender is called |
| page, coverage | Write the page, and find its gaps |
| keeping, evidence, showing | Define the claims' terms, and never run |

Each .tests file is named for its module or its subject. Their helpers are in src/helpers/:

| Helper | What it does |
|-|-|
| scripts, march, sunday, phones | Write made-up messages and exports |
| zip_writer | Writes zips, with no code from the reader |
| arrivals | Adds exports to a history |
| machine | Runs the whole program on a simulated machine |
| reading | Reads a page back |
