# Notes

## Open questions
None.

## Rules that must always hold
1. Nothing that anyone said is lost. Words that one export has twice are there twice.
2. Dropping in the same export again, under any name, changes nothing, not even where photos are looked for.
3. Where exports overlap enough, each message is there once, in order, on one clock and under the
   right person's name.
4. An export that can't be lined up keeps its own times, in a stretch of its own. No shift is guessed.
5. A period between exports that none of them covers is marked, and a covered one never is.
6. A photo ends up with its message, whichever arrives first.
7. The files that we drop in are never changed, and a crash or a half-copied file can't spoil the history.
8. No notice gives way to one of another kind.
9. A zip gives the same history as its files would in a folder of their own, apart from zips inside it.
10. No export or photo is taken out of a refused zip.
11. No zip causes a write outside the history folder.
12. The list of names changes only what senders are called. Every message keeps its words, time, place and photos.
13. Once the list is removed, the page is byte for byte as if it had never been there.
14. An album that one phone kept whole is whole on the page.
15. A plain line for a nickname never renames people in two stretches.

README.md's limits list the cases where the owner has accepted less than these.

## Other rules
- Only WhatsApp's English markers, such as "(file attached)", are known. Other languages' are shown as plain words.
- Joining takes a run of three distinctive messages whose times all differ by the same amount. With fewer, the
  shared messages show in both stretches.
- A stretch uses the clock and nicknames of its first export to arrive. Of files that settle together, that's
  the oldest. The list of names only applies afterward, on the page, so it plays no part in a join.
- A later export corrects nothing that's already joined: not a nickname that went unmatched, a time that's an
  hour out, or the order of two messages in one minute. The one exception is an album that it has whole.
- A message is distinctive if it's text, and its export doesn't repeat it within 52 hours.
- A message that's dated more than a day before its export's first one was pasted. It counts toward no run,
  and only pairs by its neighbors.
- An export covers all the time from its first message to its last, however quiet. If its times go back, it
  covers up to the end of its longest sequence that's in order of time.
- One or two chance matches at another shift don't end a run.
- A clock shift can be any number of minutes up to 26 hours, and can change along an overlap, as with
  summer time. Outside the overlap the nearest known shift is used, so times there may be an hour out, and that
  can add up from join to join.
- Without a run of its own, a shift only changes by an hour at a time, at the overlap's edge or in a quiet week.
  That takes a distinctive message, or one that's next to a shared message in both exports.
- Two phones may disagree about a message's time by two minutes, or by up to three weeks if it's one of
  some messages in a row whose neighbors on both sides match.
- Two messages that are still apart after that are one overtaken message if they have the same words, each is
  distinctive, their senders aren't known to be different people, and on the history's clock they're at most
  24 hours apart and both in the period that both exports cover. Exports that are already joined count as one.
- If one export has some words just before the other begins, and the other has them just after the first ends, they
  stay two messages, even within the overlap's first and last minutes. Their order puts both outside the overlap.
- For an overtaken message, two different phone numbers are different people, unless shared messages show that
  they're one person.
- An overtaken message keeps the time and place that the earlier stretch gives it. It never joins two exports,
  changes a shift or decides how dates are read. It only shows who its sender is if both names are unmatched.
- A run that lasts under a day, and is neither the largest nor the longest, only passes its shift on to new
  messages if that's the same as a main run's, or an hour from it. Otherwise it's taken to have been delayed.
- Exports aren't joined, even with a run, if most of what each has in their shared period differs.
- A separate stretch is joined later, if another export supplies the overlap.
- An export that begins with the whole text of an earlier one takes its place, and one that's only the
  start of an earlier one adds nothing. That's how a half-copied file is mended. Line endings, and blank
  lines at either end, aren't compared.
- A file that's whole up to some point and zeros from there counts as half-copied. A half-copied photo gives
  way to the whole one at the same path, whichever comes first.
- If dates make sense with either the day or the month first, the reading that shares the most messages
  with another export wins. Until then the one with closer dates is shown, the page says that it's unclear,
  and words that the stretch repeats at all aren't distinctive. A stretch keeps at most eight readings.
- Times are shown to the minute. A line with a year outside 1970 to 2999 doesn't begin a message.
- A name that begins with a plus sign, and otherwise has only digits, spaces, hyphens and round brackets, is a
  phone number. It needs a digit, and its spaces and hyphens may be the non-breaking ones. Within a stretch, even of
  one export, the same digits are the same person, spelled as the stretch first had it.
- If the stretch first had a number's messages under a nickname, it keeps that nickname in later exports, unless
  their shared messages match it with another name.
- Anyone else who is silent in an overlap keeps that export's nickname. If the history already uses it, that
  may be for somebody else, so the export's name is added, as in "Mum (in bob.txt)". So two phones'
  silent "Gran"s stay apart.
- So does a name whose distinctive shared messages the stretch has under two people, and the page doesn't say who it is.
  Two names are two people only if an export that's already in the stretch has both, and calls them differently. An
  overtaken message doesn't count here. If it's the stretch that has one name for two people, both get that name.
- An attachment that could be either of two people's, each within two minutes of it, shows nothing of who is who. It
  goes to the person whom its sender is matched with, or else to one of the same name, if neither name is matched with
  anybody. Failing that, it's placed by its caption, time and neighbors.
- A message that was edited or deleted between two exports is shown in both versions.
- Two notices are only one if they report the same kind of event. There are seven: somebody added, somebody removed,
  somebody leaving, somebody joining, the group's creation, a security code, and any other change. The first of the
  words "added", "removed", "left", "joined", "created", "security code" and "changed" gives the kind. A notice that
  has none of them needs the same words. Their times have to match as any two messages' do.
- One line that an iPhone marks as the app's is a notice if it's of one of those kinds, or is "You're now an admin" or
  "You're no longer an admin". Locations, polls, calls and deleted messages keep their senders, whatever words they have.
- An export that has only notices isn't shown, even if the history already has a copy of it.
- Notices such as "Mum added Bob" keep their first wording. The note about encryption is left out.
- A photo is found by its file name, preferably beside its export. If the name fits several messages or
  several different files, all are shown and marked as uncertain. A file that no message names isn't copied.
- A file with the same name and bytes as one that's beside an export which names it is a copy. No other message gets
  it, unless it's beside that message's own export. Even there it doesn't count if it came with, or after, a repeat of
  the export that first brought it.
- An album is one person's attachments, each within two minutes of the next on either phone. If one export has more
  of it than another, the page shows that export's files, and the other's only while those haven't come. A file's
  bytes play no part in this, since two phones' copies of a photo can differ.
- Within an album, attachments with the same caption are one, even if they're over two minutes apart. A whole copy
  gives the order of its files and captions, while the times stay as they were. Of two whole copies, the first stands.
- When an export takes an earlier one's place, the earlier one's messages look in both folders for their photos.
- Words that end in "(file attached)" are taken for a file's name, unless they have a slash.
- Links, names that begin with a dot, and names that end in .part, .partial, .crdownload, .tmp or ~ are
  ignored. An export that isn't UTF-8 is reported and left out.
- A zip is a file whose name ends in ".zip", in any case, whatever it holds. Its files count as if they were in a
  folder with the zip's name. A zip with other bytes under that name is another folder, which the page names alike.
- A zip takes its turn among the dropped files by its own time, and its exports arrive in the order of their paths'
  bytes. They reach the page together with their photos, unless the zip changes or can't be read partway. Their
  messages then wait for the other photos, as they would in a folder.
- A zip's paths are read as UTF-8. Only a slash separates their parts, and an empty part or "." is left out, so
  "./chat.txt" is the same path as "chat.txt".
- A zip's photos join their messages whichever comes first, so long as the zip is still in the drop folder.
- A zip that a message names is also that message's attachment, even if it's refused. A zip inside a zip isn't
  opened, but can be an attachment.
- Links and ignored names in a zip are passed over, but they can still get it refused, and count toward its size.
- A zip that's split over several files, or has anything but zeros after its end, counts as damaged.
- A refused zip is tried again when it changes, and at each start.
- A zip that was taken counts as unchanged while it has the same size, time and list of files. A restart then
  unpacks none of its photos again.
- The list of names is just names.txt, in lower case, at the top of the drop folder. It's never an attachment,
  even if a message names it, though a copy that was made before there were lists stays with its message.
- A names.txt that begins like an export is taken as one, by rules 1 and 2, and there's then no list.
- The last list that was read stays in force, across restarts too, while a new one settles or can't be read. Its
  removal counts as soon as it's seen.
- A line of the list can't be followed if it isn't UTF-8, or has a zero byte, as in UTF-16 or a half-copied file.
  Blank lines count toward a line's number. Bad lines are logged each time that the list is saved, and at each start.
- Any Unicode white space around a name doesn't count, in the list or on the sender that it's compared with.
- Two left sides are the same if they're phone numbers with the same digits. "Mum" doesn't match "Mum (in bob.txt)".
- A line applies even if both sides are the same. Its note comes after those on joins, and spells a phone number as
  the list does. A plain line that's outranked in its stretch has no note there, and doesn't move on to another.
- A phone number's line can name an export too, and then outranks its plain line in those stretches.
- A line for "Mum (in bob.txt)" matches that sender in every stretch that a bob.txt was joined to. A contact's name
  that only looks like this, such as "Bob (in Spain)", is a nickname like any other.
- The drop folder is also listed once a minute, for network disks, and unreadable files are tried again.
- The watcher stops if the history can't be written, if its catalog or a copy of an export is damaged, or if
  the drop folder goes away.
- Neither folder may be inside the other, and only one watcher can use a history at a time.
