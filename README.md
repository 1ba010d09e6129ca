# One Long Family Chat
Watches a shared folder for WhatsApp exports, and splices them into one history that you read in a
browser. The exports may overlap, come from Android or iPhone, and use different nicknames, time zones
and date formats. Photos join their messages whenever they turn up, and periods that no export covers
are marked.

## Running it
It needs Linux. `stet build` writes the program to tmp/main.

    tmp/main sample tmp/history --once    # takes the three sample exports, and exits
    tmp/main sample tmp/history           # keeps watching, until you press Ctrl-C

Open tmp/history/index.html. While it's watching, save any photo as sample/00000012-PHOTO.jpg, and
reload the page a few seconds later.

- Save exports in the drop folder under any name, or save a phone's zip just as it is. If you do unzip one,
  give it a subfolder of its own, since two phones can give the same name to different photos.
- A file is read once it has stayed the same for five seconds (`--settle 30s` changes that) and, where
  Linux can tell, nobody has it open for writing.
- The history folder keeps its own copies of the exports and their attachments, so it's the one to
  back up. The page says how each export was joined, with its clock shift and its nicknames.
- The exit code is 1 if it can't go on, or if `--once` had to leave a file out, refuse a zip or pass over a
  line of names.txt, and 2 for a wrong option.

NOTES.md has the finer rules.

## Saying what people are called
A stretch calls everyone what its first phone did. To put that right, save a list as names.txt, at the top of the
drop folder, with a line for each person:

    Hubby = Tom
    Sis = Ann
    +44 7700 900123 = Gran

On the left is the name that the page has for them without the list. Their messages show under the name on the right,
including later ones that the page would call the same, and the page says "Hubby is shown as Tom." under the stretch's
heading. Words, mentions, notices and the notes on joins stay as they are.

Another phone's "Hubby" may be another man, so a line for a nickname applies in just one stretch: of those where that
name sent a message, the one whose first export arrived first. To reach another, add the export that its "Times and
names are as in" gives:

    Hubby (in dora.txt) = Ed

That applies in each stretch that's headed by an export of that name, and outranks a plain line there. It also matches a
sender whom the page calls just that. A phone number's line applies everywhere.

- Save it as UTF-8. A line is split at its last equals sign. Spaces around a name, blank lines, Windows line
  endings and a byte order mark don't count.
- Names match exactly, capitals included, but phone numbers that begin with a plus sign match by their digits.
  A line that matches nobody waits, with no complaint.
- Lines don't chain, so two can swap names. Give two people the same name and they have the same color.
- A line is passed over if it has no equals sign, has an empty side, has a left side that an earlier valid line
  has, or isn't UTF-8. The log gives its number and the reason, and the other lines still count.
- The list is read once it has settled, and again whenever it changes. Remove it, and the page is as if it had
  never been there. So back it up along with the history, whose names last only while it's in the drop folder.

## Zips
A file whose name ends in ".zip", in any case, counts as a folder of that name, so the page speaks of
"ann.zip/chat.txt". Its files may be stored or deflated, and it may be over 4 GB. A zip inside it isn't opened.

Once its messages and photos show, a zip can be removed, or overwritten by the next phone's, and each export keeps
its own photos. A zip may also hold only photos. Leave that one in the drop folder until their messages have come.
Keep a copy of each zip somewhere, since a new history needs it for the photos.

A zip is refused if:
- it's cut short or damaged, or any file in it doesn't match its size or checksum;
- any file in it needs a password, or is compressed in another way, such as bzip2;
- it has a file's path twice, or a path that begins with a slash or has ".." as a part;
- it would unpack to over 100,000,000 bytes, and also to over 100 times its own size.

Nothing is taken out of a refused zip. The log names it and gives the reason, and the other files are still taken.
It's tried again when it changes, as when a stalled copy finishes.

## Limits that you may meet
REVIEWS.md has examples of most of these.

**Messages**
- **Some things can show twice:** a message that was sent without a signal and overtaken by others, if it's
  a photo, has words that are repeated, was over 24 hours late, or crosses the start or end of an export. The same
  goes for messages from a phone whose clock is over two minutes out, an edited message, and photos and "ok"s just
  after a clock change. So can a document, location, mention or unusual notice that two phones word differently.
- **Separate stretches may share a few messages.** An export that overlaps both joins them, if it shares three
  distinctive messages with each. An export of one or two messages can never be joined, so don't drop one in.
- **Lookalikes can become one.** Somebody sends two photos, or says "ok" twice, within two minutes or between the
  same neighbors. If each phone kept a different one, the page has just one of them. Words that were said twice in
  24 hours can merge in the same way, and so can two notices of one kind within two minutes.
- **Pasted or typed lines that look like an export's** show as messages of their own, with their own dates and
  senders. They may show twice, and one with a later date can hide a gap.
- **Notices can mislead.** One at the start of an overlap can put a message after its answer. "You left" doesn't say
  whose phone it's from, and years out of the group aren't marked as a gap.
- **Another chat's export,** or any file that begins like one, becomes a stretch that can't be taken out, even if it
  was an attachment or in a zip. Keep it out of the drop folder.

**Times**
- **Summer time can put times hours out,** and so change a date. The error adds up from join to join, if phones in
  two countries take turns. At an overlap's edge, a lookalike or a late message an hour away can also move the rest of
  its export by an hour. The page lists each export's shifts. A later export doesn't correct them, so start a new
  history, and first drop in an export that spans that time.
- **A phone's next export can undo a thin join,** if it repeats the words of one of the few shared messages.
- **A two-digit year that comes first is misread,** with no warning: 21-03-13 is 21 March 2013. Set the phone to
  another date format before you export.

**Names**
- **One name for two people** is only noticed if both speak in the overlap. Otherwise it's all taken for the one who did.
- **A colon in a contact's or the group's name,** as in "ICE: Bob", gives wrong senders and doubled messages, and can
  lose a photo or hide a gap. Rename it on the phone before you export.
- **A line of names.txt can match nobody, with no complaint.** Copy its left side from the page, since spaces, accents
  and invisible marks count, and don't end lines with just a carriage return. A line that names an export stops
  applying when a longer export under another name takes that one's place, so change it to the page's new name.

**Photos**
- **An album needs one phone that kept all of it, with its files.** Otherwise a photo may be missing, or land on the
  wrong message. It can also go wrong if the phones' times for it are over two minutes apart. If two exports that each
  lack a part come before the whole one, a caption or a blank may be left over.
- **A waiting message takes any folder's file of that name,** perhaps with no mark of doubt, and that includes photos
  beside a repeated export. Put photos beside the export that the page names. A wrong photo there can't be taken back,
  since saving the right one over it shows both.
- **A copy that's unzipped beside another phone's export** can give that one its photos, if they settle before its text.
- **A half-copied photo** can hide another phone's whole one. Save it again in the same place.
- **A file isn't found** if its name has an invisible direction mark, or accents that are stored apart from their
  letters, as on a Mac. It isn't copied either, so keep the zip of any message that's still waiting.
- **A sticker that's sent twice** under one file name is marked as uncertain.
- **A missing copy in media/** isn't made again, and leaves a broken picture. Restore it from a backup.

**Files**
- **Some files are passed over with exit code 0:** a zip that has lost its ".zip", and an export with a title line above
  its first message. A zip whose paths have backslashes gives its messages, but not its photos.
- **A zip that's overwritten or removed before it has been taken** leaves its messages out, or waiting for their
  photos. Save it again under the same name. Until then, media/ may keep copies that a crash left off the page.
- **A copy that stalled with zeros in its middle** leaves a garbled message, which only a new history gets rid of.

To start a new history, stop the watcher, run it with an empty history folder, and keep the old one. The old exports/
has the text of exports that are no longer in the drop folder, but their photos can't be brought over from media/,
whose copies have lost their names. So keep the original zips and photos if you may want to start again.

## What's proved
The proofs begin once an export has been read into messages. Noticing it and reading it are only tested, and that
includes telling who sent a line, and whether it's a notice.

A *stretch* is one export, or several that are joined on one clock. A message is *distinctive* if it's text that
isn't repeated within 52 hours, and a *run* is three or more of those that two exports share.

**Nothing is lost.**
- The history has each message of each export that it keeps, with its words, or its caption and its files'
  names, however many joins follow. Two messages of one export never become one. The names in @mentions
  aren't compared, and leaving them out is only tested. A notice only gives way to one of the same kind,
  or with the same words if it has no kind. Telling its kind is only tested.
- The page that's saved has the time of day, sender (as the list names them) and words or caption of every message
  in the history, in order. Its dates, that it shows nothing else, and that it's saved after each export or zip
  are only tested.
- An export is only passed over as a repeat if it was taken before, or a copy that's kept begins with its
  whole text. A copy is only replaced by an export that begins with the copy's whole text. Blank space or
  zeros at the end don't count. That the longer text reads as the same messages and more is only tested.

**The same export adds nothing.**
- Once an export has been taken, the same bytes under any name add and change no message, whatever has been taken
  since. Nor does an export whose text is a kept copy's, or the start of one. That this survives a restart, and
  that line endings are ignored, is only tested.
- That isn't proved of the photos that come with it. That a copy of a zip or a folder leaves the whole page as it
  was is only tested.

**No shift is guessed.**
- Exports are only joined if they share three distinctive messages whose times differ by the same amount,
  give or take two minutes, and by at most 26 hours and 2 minutes. That they are then joined, unless
  those messages were pasted or most others differ, is only tested.
- Each shift is measured: it's the difference between a distinctive message's two times, and a run agrees with it
  to within two minutes. The one exception, for summer time, is a shift that's whole hours from a measured one. It
  has to put some message within two minutes of one that says the same. Which shift each message gets, and that a
  delay isn't taken for one, is only tested.
- An export that isn't joined is kept exactly as it was read, times included, and changes no other stretch.

**A join keeps times, names and order.** This is proved of each join by itself. When a longer export takes an earlier
one's place, all the joins are made again, so times and names can change, and a join can come apart (REVIEWS.md).
- The stretch that came first keeps its messages' order, times and senders. Only attachments' files and captions can
  change places. That they only do so to put an album in order is only tested.
- A message is merged with at most one of the other export's, which says the same, and never with one from somebody
  whom the runs show to be another person. Any two attachments say the same unless both have captions, and those
  differ. That the two are close in time, which lookalikes merge, and finding who is who are only tested.
- A message that was sent without a signal, and overtaken by others, is merged by its words alone. They have to be
  distinctive in both exports, at most 24 hours apart, and in the period that both cover. That such messages are
  found, and that they join nothing and change no shift, is only tested.
- Just the messages that weren't merged are added, in their own order, with their shift and the
  history's nickname for their sender. Where they go among the others is only tested.

**Gaps.**
- A stretch covers the time from its first message to its last, not counting notices. If its times go back,
  it may end at a later message's time, and which one is only tested.
- The page marks every minute between stretches that none covers, and no other. That a joined stretch covers
  just what its exports did is only tested.

**Photos.**
- A message is only given a file that it names. Once such a file counts as beside the message's export, the message
  isn't left waiting. No other folder's file of that name is shown instead, unless an export with more of the album
  names it. That a file counts once it has been copied, unless it came with a repeat, is only tested.
- Until then, it can get another folder's file of that name, which may be a different photo. It never gets one that's
  beside another export that names it, or that has such a file's name and bytes. An export that was passed over as a
  repeat doesn't count as naming any.
- Once a message's file is beside an export that counts as having the whole album, no file from one that lacks a part
  is shown for it. Telling which is which, and that the album is then whole and in order, is only tested.
- Choosing among those files, copying them and putting them on the page are only tested.

**Zips.** These begin once a zip's directory has been read. Reading it is only tested.
- The directory gets a zip refused just if it has a file's path twice, a path that begins with a slash or has ".."
  as a part, or sizes that add up to over both limits. Which spellings are one path is only tested.
- No export or photo is read out of a zip until its directory has passed, and all of its files have been unpacked
  without a failure. Nothing is written meanwhile. That trial is skipped just for a zip that counts as unchanged since
  it last passed. Telling that it's unchanged, and that unpacking gives the right bytes and notices damage, a
  password or another method, is only tested.

**The list of names.**
- Whatever the list says, the page has each message's time of day and words, in order. Each sender has the name that
  their line gives them, or their own if they have no line, so lines don't chain.
- A line that names their stretch's export comes first. A plain line for a nickname doesn't apply if that name sent a
  message in a stretch that arrived earlier. Comparing names, that no two stretches arrive together, the colors, the
  notes under a heading, and that dates and photos stay as they were are only tested.
- The lines that are followed never give anybody an empty name, or two names. Splitting the list into lines and
  sides, and that the good lines are followed and the bad ones logged, is only tested.
- Putting a list in force replaces the last one whole, and changes nothing else in the history or its catalog.
  Noticing that the file has changed or gone, and that the page is then as it was, is only tested.

## What's only tested
Apart from the above: the choice between days and months, how times are written, the wait for a file to
settle, and crashes.
- Generated chats are cut into overlapping exports, and the page is compared with the truth: each message
  once, in order, with its time, sender and photo. Their phones delete messages (src/deletions.tests), or
  write dates that read both ways (src/unclear_dates.tests). Deletions that make lookalikes one, as
  the limits above say, are only checked for keeping each export's words.
- Generated albums, which one phone kept whole and up to three others didn't, have to come back whole and in order
  (src/albums.tests). Generated phones that give several people one name, or delete one's photo, mustn't put words under
  the wrong person (src/senders.tests).
- Other generated cases have people who are silent in the overlaps, phone numbers in several spellings, notices of
  every kind, delayed, overtaken and pasted messages, words that resemble the app's markers, copies that stall,
  and exports that are continued in another folder.
- Generated zips, saved over one another, have to give the same page as their files do in folders (src/zips.tests).
  A copy of any of them, zipped or not, has to leave the page as it was. A small zip is also cut short,
  and changed, at each of its bytes.
- test/zips.py has zips that Python wrote, one of 70,000 files, and a gigabyte of photos and video that has to take
  under 100 MB of memory, survive a kill, and not be read again at a restart. slow/over_4_gb.py is run by hand.
- A decade of 200,000 messages from six phones has to come back whole, also under a list of 100,000 names
  (test/decade.py).
- Generated lists have to give the page that the phones would have, had they used those names (src/names.tests).
- A simulated machine tries kills, power cuts and a failing disk, and test/run.sh uses real files, events
  and signals.

The exports and zips in the tests are made up, and none came from a real phone. The page's text is tested,
but not how it looks.

## What's checked at run time
The limits in package.stet let it only read the drop folder, and only write in the history. Each copy of an
export is checked against its hash when it's read, and a zip's file against its checksum each time that it's copied.
A zip's paths are never used to name a file that's written. Indexes and sums that aren't proved are guarded, so
a bug there would stop the program.

## The code
| In src/ | What it does |
|-|-|
| stamps, bodies, notices, exports | Read an export into messages |
| runs, pairings, bursts, albums, overtaking, alignments | Line up two lists of messages |
| nicknames, casts, phone_numbers | Work out who is who |
| splicing, histories, coverage | Join them into stretches, and find the gaps |
| name_lists, names | Read the list of names, and say what each sender is called |
| attachments, page | Connect photos, and write the page |
| zip_records, zip_reading, zip_listings, zips | Read and check a zip |
| dropped, sources, settling, watcher, archives | Watch the drop folder, and keep the history folder |
| keeping, evidence, showing | Define the claims' terms, and never run |
