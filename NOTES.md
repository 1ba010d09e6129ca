# Notes

## Open questions
None.

## Rules that must always hold
1. Nothing that anyone said is lost. Words that one export has twice are there twice.
2. Dropping in the same export again, under any name, changes nothing, not even where photos are looked for.
3. Where exports overlap enough, each message is there once, in order, on one clock and under the
   right person's name.
4. An export that can't be lined up keeps its own times, in a stretch of its own. No shift is guessed.
5. A period between exports that none of them covers is marked, and a covered one never is.
6. A photo ends up with its message, whichever arrives first.
7. The files that we drop in are never changed, and a crash or a half-copied file can't spoil the history.
8. No notice gives way to one of another kind.
9. A zip gives the same history as its files would in a folder of their own, apart from zips inside it and one
   exception. A photo that's packed in a zip with a new export that names it counts for that export, even if the zip
   also has a repeat. In a folder, a photo that came again with a repeat doesn't count, and the new message waits.
10. No export or photo is taken out of a refused zip.
11. No zip causes a write outside the history folder.
12. The list of names changes only what senders are called. Every message keeps its words, time, place and photos.
13. Once the list is removed, the page is byte for byte as if it had never been there.
14. An album that one phone kept whole is whole on the page.
15. A plain line for a nickname never renames people in two stretches.
16. Words that a stretch with unclear dates repeats never get it joined to another, whichever of the two arrives first.

README.md's limits list the cases where the owner has accepted less than these.

## Other rules
These are the rules that neither SPEC.md nor README.md gives.

### Dropped files
- Links, names that begin with a dot, and names that end in .part, .partial, .crdownload, .tmp or ~ are ignored.
- An export that isn't UTF-8 is reported and left out. One that has only notices isn't shown, even if it was once kept.
- An export that begins with the whole text of an earlier one takes its place, and one that's only the start of an
  earlier one adds nothing. Line endings, and blank lines at either end, aren't compared.
- A file that's whole up to some point and zeros from there counts as half-copied. A half-copied photo gives way to
  the whole one at the same path, whichever comes first.
- The drop folder is also listed once a minute, for network disks, and unreadable files are tried again.
- Neither folder may be inside the other, and only one watcher can use a history at a time. It stops if the history
  can't be written, if its catalog or a copy of an export is damaged, or if the drop folder goes away.

### Reading an export
- Only WhatsApp's English markers are known, and other languages' are shown as plain words. Words that end in
  "(file attached)" are taken for a file's name, unless they have a slash.
- Times are shown to the minute. A line with a year outside 1970 to 2999 doesn't begin a message.
- If dates make sense with either the day or the month first, the reading that shares the most messages with another
  export wins. Until then the one with closer dates is shown, the page says that it's unclear, and words that the
  stretch repeats at all, as it's shown, aren't distinctive on either side of a join. A stretch keeps at most eight
  readings.
- An export covers all the time from its first message to its last, however quiet, not counting notices. If its times
  go back, it covers up to the end of its longest sequence that's in order of time.

### Joining
- A message is distinctive if it's text, and its export doesn't repeat it within 52 hours. The names in @mentions
  aren't compared.
- Joining takes a run of three distinctive messages whose times all differ by the same amount. One or two chance
  matches at another shift don't end a run. Even with a run, exports aren't joined if most of what each has in their
  shared period differs.
- Two phones may disagree about a message's time by two minutes, or by up to three weeks if it's one of some messages
  in a row whose neighbors on both sides match. Attachments count as alike unless both have captions, and those differ.
- A message that's dated more than a day before its export's first one was pasted. It counts toward no run, and only
  pairs by its neighbors.
- A message that was deleted between two exports is shown in both versions.
- A later export corrects nothing that's already joined: not a nickname that went unmatched, a time that's an hour out,
  or the order of two messages in one minute. The one exception is an album that it has whole.

### Clock shifts
- A shift can be any number of minutes up to 26 hours, and can change along an overlap, as with summer time. Outside
  the overlap the nearest known shift is used. The page lists each export's shifts.
- Without a run of its own, a shift only changes by an hour at a time, at the overlap's edge or in a quiet week. That
  takes a distinctive message, or one that's next to a shared message in both exports.
- A run that lasts under a day, and is neither the largest nor the longest, only passes its shift on to new messages if
  that's the same as a main run's, or an hour from it. Otherwise it's taken to have been delayed.

### Overtaken messages
- Two messages that neither their times nor their neighbors have paired are one overtaken message if:
  - they have the same words, and each is distinctive;
  - their senders aren't known to be different people, as two phone numbers are unless shared messages match them;
  - on the history's clock they're at most 24 hours apart, and both in the period that both sides cover; and
  - their order doesn't put one just before the overlap and the other just after it.

  It keeps the time and place that the earlier stretch gives it. It never joins two exports, changes a shift, decides
  how dates are read or shows that a name is two people. It only shows who its sender is if both names are unmatched.

### Who is who
- A name that begins with a plus sign, and otherwise has only digits, spaces, hyphens and round brackets, is a phone
  number. It needs a digit, and its spaces and hyphens may be the non-breaking ones. Within a stretch, the same digits
  are the same person, under the spelling or nickname that the stretch first had. Such a nickname only gives way if a
  later export's shared messages match the number with another name.
- Anyone else who is silent in an overlap keeps that export's nickname. If the stretch already uses it, the export's
  name is added, as in "Mum (in bob.txt)".
- So does a name whose distinctive shared messages the stretch has under two people, and the page doesn't say who it is.
  Two names are two people only if an export that's already in the stretch has both, and calls them differently. If
  it's the stretch that has one name for two people, both get that name.
- An attachment that could be either of two people's, each within two minutes of it, shows nothing of who is who. It
  goes to the person whom its sender is matched with, or else to one of the same name, if neither name is matched with
  anybody. Failing that, it's placed by its caption, time and neighbors.

### Notices
- Two notices are only one if their times match and they report the same kind of event, and the first wording is kept.
  The first of the words "added", "removed", "left", "joined", "created", "security code" and "changed" gives the kind.
  A notice that has none of them needs the same words.
- One line that an iPhone marks as the app's is a notice if it's of one of those kinds, or is "You're now an admin" or
  "You're no longer an admin". Locations, polls, calls and deleted messages keep their senders, whatever they say.
- The note about encryption is left out.

### Photos and albums
- A photo is found by its file name, preferably beside its export, or beside an earlier export that this one replaced
  and that had the message. If the name fits several messages or several different files, all are shown and marked as
  uncertain. A file that no message names isn't copied.
- A file that's beside an export which names it goes to no message of another folder's export, and nor does a copy with
  the same name and bytes. Such a copy counts beside another export that names it, unless it came there with, or after,
  a repeat of the export that first brought it.
- An album is one person's attachments, each within two minutes of the next on either phone. If one export has more of
  it than another, the page shows that export's files, and the other's only while those haven't come. A file's bytes
  play no part in this.
- Within an album, attachments with the same caption are one, even if they're over two minutes apart. A whole copy
  gives the order of its files and captions, while the times stay as they were. Of two whole copies, the first stands.

### Zips
- A zip is a file whose name ends in ".zip", in any case. Its files may be stored or deflated, and it may be over 4 GB.
  They count as if they were in a folder with the zip's name, as in "ann.zip/chat.txt". A zip with other bytes under
  that name is another folder, which the page names alike.
- A zip is refused, and tried again when it changes and at each start, if:
  - it's cut short, is split over several files, or has anything but zeros after its end;
  - any file in it doesn't match its size or checksum, needs a password, or is compressed in another way;
  - it has a file's path twice, or a path that begins with a slash or has ".." as a part; or
  - it would unpack to over 100,000,000 bytes, and also to over 100 times its own size.
- Its paths are read as UTF-8, and an empty part or "." is left out, so "./chat.txt" is "chat.txt". Links and ignored
  names are passed over, but they can still get it refused, and count toward its size.
- It takes its turn among the dropped files by its own time, and its exports arrive in the order of their paths' bytes.
  They reach the page together with their photos, unless the zip changes or can't be read partway.
- A zip that a message names is also that message's attachment, even if it's refused. So is a zip inside a zip, which
  isn't opened.
- A zip that was taken counts as unchanged while it has the same size, time and list of files. A restart then unpacks
  none of its photos again.

### The list of names
- Its name has to be in lower case. It's never an attachment, even if a message names it. If it begins like an export,
  it's taken as one, and there's then no list.
- The last list that was read stays in force, across restarts too, while a new one settles or can't be read. Its
  removal counts as soon as it's seen. It only applies on the page, so it plays no part in a join.
- A line is split at its last equals sign. Blank lines, Windows line endings and a byte order mark don't count, and
  nor does any Unicode white space around a name, in the list or on a sender. Phone numbers match by their digits.
- A line is passed over if it has no equals sign, has an empty side, has a left side that an earlier valid line has,
  isn't UTF-8 or has a zero byte. The log gives its number, counting blank lines, and the reason, each time that the
  list is saved and at each start.
- Lines don't chain, so two can swap names. People who are given the same name have the same color.
- A line that names an export, even for a phone number, applies in each stretch that's headed by an export of that
  name. It outranks a plain line there, and that line doesn't move on to another stretch.
- A line for "Mum (in bob.txt)" also matches a sender whom the page calls just that, in every stretch that a bob.txt
  was joined to, and one for "Mum" doesn't. A contact's name that only looks like this, such as "Bob (in Spain)", is a
  nickname like any other.
- Each line that applies has a note such as "Hubby is shown as Tom." after its stretch's notes on joins, even if both
  sides are the same. The note spells a phone number as the list does.
