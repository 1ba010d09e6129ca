# One Long Family Chat
Watches a shared folder for WhatsApp exports, and splices them into one history that you read in a
browser. The exports may overlap, come from Android or iPhone, and use different nicknames, time zones
and date formats. Photos join their messages whenever they turn up, and periods that no export covers
are marked.

## Running it
It needs Linux. `stet build` writes the program to tmp/main.

    tmp/main sample tmp/history --once    # takes the three sample exports, and exits
    tmp/main sample tmp/history           # keeps watching, until you press Ctrl-C

Open tmp/history/index.html. While it's watching, save any photo as sample/00000012-PHOTO.jpg, and
reload the page a few seconds later.

- Save exports in the drop folder under any name. If one comes as a zip, unzip it there, preferably
  into a subfolder of its own, since two phones can give the same name to different photos.
- A file is read once it has stayed the same for five seconds (`--settle 30s` changes that) and, where
  Linux can tell, nobody has it open for writing.
- The history folder keeps its own copies of the exports and their attachments, so it's the one to
  back up. The page says how each export was joined, with its clock shift and its nicknames.
- The exit code is 1 if it can't go on, or if `--once` had to leave a file out, and 2 for a wrong option.

NOTES.md has the finer rules.

## What's proved
- Where two exports overlap, a message is paired with at most one other, so two never become one.
- When two exports are spliced, any text message that either has several times is there at least that
  many times. The names in @mentions aren't compared, and leaving them out is only tested.
- A splice makes the history longer by exactly the number of incoming messages that have no partner.
- An export that isn't joined is kept exactly as it was read, times included, and changes no other
  stretch.
- The gap that's worked out before a stretch includes no minute that a stretch covers, and every
  uncovered minute since the last one that is.

## What's only tested
Reading the formats, deciding whether exports line up and which messages pair, clock shifts, nicknames,
the order of messages, where a stretch begins and ends, photos, the page, and that an export adds
nothing the second time. Generated chats are cut into overlapping exports and have to come back whole,
as does a decade of 200,000 messages from six phones (test/decade.py). A simulated machine tries kills,
power cuts and a failing disk, and test/run.sh uses real files, events and signals. The exports in the
tests are made up, and none came from a real phone. The page's text is tested, but not how it looks.

At run time, the limits in package.stet let it only read the drop folder, and only write in the history.

## The code
| In src/ | What it does |
|-|-|
| stamps, bodies, exports | Read an export into messages |
| runs, nicknames, pairings, alignments | Line up two lists of messages |
| splicing, histories, coverage | Join them into stretches, and find the gaps |
| attachments, page | Connect photos, and write the page |
| dropped, settling, watcher, archives | Watch the drop folder, and keep the history folder |
