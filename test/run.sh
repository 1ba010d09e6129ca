#!/bin/sh
# Tests the built program, $PROGRAM, with real files, events and signals. It runs in an empty folder.
set -eu

# wait_for TEST...: waits up to twenty seconds for the test to pass.
wait_for() {
  for _ in $(seq 200); do
    if "$@"; then return; fi
    sleep 0.1
  done
  echo "still not true: $*"
  cat log
  exit 1
}

shows() { grep -qsF -- "$1" history/index.html; }
lacks() { if shows "$1"; then echo "the page shouldn't show: $1"; exit 1; fi; }

mkdir drop
"$PROGRAM" drop history --settle 200ms 2> log &
watcher=$!
trap 'kill $watcher 2> /dev/null || true' EXIT
wait_for shows 'No export has been dropped'

if "$PROGRAM" drop history --once 2> /dev/null; then echo "a second watcher started"; exit 1; fi

# A file that's still open is left alone, however long it stays the same.
exec 3> drop/open.txt
echo '20/04/2021, 09:00 - Ann: Still typing' >&3
echo '13/03/2021, 18:00 - Ann: IMG 1.jpg (file attached)' > drop/ann.txt
wait_for shows 'waiting for IMG 1.jpg'
lacks 'Still typing'
exec 3>&-
wait_for shows 'Still typing'
shows 'No export covers'

# Links and pipes aren't read, and a photo is found in a folder that's moved in later.
echo '21/05/2021, 09:00 - Ann: Private' > private.txt
ln -s ../private.txt drop/link.txt
mkfifo drop/pipe.txt
mkdir -p album/march
head -c 300000 /dev/urandom > 'album/march/IMG 1.jpg'
mv album drop/
wait_for shows '<img'
cmp history/media/*.jpg 'drop/album/march/IMG 1.jpg'
lacks Private

# After a kill, the next run picks up what it missed, and adds nothing twice.
kill -KILL $watcher
wait $watcher || true
cp drop/ann.txt drop/again
echo '22/06/2021, 09:00 - Ann: Missed' > drop/missed.txt
"$PROGRAM" drop history --settle 200ms 2> log &
watcher=$!
wait_for shows Missed
test "$(grep -c '<time>' history/index.html)" = 3

# The list of names is followed, whether it's saved in place or renamed over the last, until it's removed.
cp history/index.html unlisted.html
echo 'Ann = Annie' > drop/names.txt
wait_for shows '>Annie</b>'
echo 'Ann = Nanna' > drop/names.txt
wait_for shows '>Nanna</b>'
echo 'Ann = Mum' > drop/names.txt.tmp
mv drop/names.txt.tmp drop/names.txt
wait_for shows 'Ann is shown as Mum.'
rm drop/names.txt
wait_for cmp -s history/index.html unlisted.html

mv drop gone
wait_for grep -q 'moved or removed' log
status=0
wait $watcher || status=$?
test $status = 1
