#!/bin/sh
# A photo of real size is compared with its half-copied self in many pieces, and not in just one.
set -eu

head -c 3000000 /dev/urandom > whole
head -c 1500000 whole > half
{ cat half; head -c 1500000 /dev/zero; } > padded
{ cat half; head -c 1500000 /dev/urandom; } > another

# Takes each of these files in turn as IMG-1.jpg, in a new history.
take() {
  rm -rf drop history
  mkdir drop
  cat > drop/ann.txt <<'END'
13/03/2021, 18:00 - Ann: Who's coming to lunch?
13/03/2021, 18:05 - Ann: Anybody there
13/03/2021, 18:06 - Ann: Bring chairs please
13/03/2021, 18:07 - Ann: IMG-1.jpg (file attached)
END
  minute=10
  for file in "$@"; do
    cp "$file" drop/IMG-1.jpg
    touch -t "2021031318$minute" drop/IMG-1.jpg
    minute=$((minute + 1))
    "$PROGRAM" drop history --once --settle 0s
  done
}

pictures() { grep -o "<img src='[^']*" history/index.html | cut -d "'" -f 2; }

for copies in 'half whole' 'whole half' 'padded whole' 'whole padded'; do
  echo "$copies"
  take $copies
  test "$(pictures | wc -l)" = 1
  cmp "history/$(pictures)" whole
  if grep -q uncertain history/index.html; then exit 1; fi
done

echo 'a photo that only begins like another is kept beside it'
take whole another
test "$(pictures | wc -l)" = 2
