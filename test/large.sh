#!/bin/sh
# Tries the built program, $PROGRAM, on long chains, a deep tree and a file of over 4 GiB.
set -eu

files=20000
amendments=2000

# Amendment N moves file N, and the folder has had only the first half of them.
mkdir -p many/old many/new chain
(cd many/old && seq $((amendments / 2 + 1)) $files | xargs touch)
(cd many/new && seq $((amendments / 2)) | xargs touch)
seq $files | sed 's|^|4294967295 0 old/|' > manifest
for n in $(seq $amendments); do
  printf 'amendment %d\nmove old/%d -> new/%d\n' "$n" "$n" "$n" > "chain/$n"
done

code=0
"$PROGRAM" check many manifest chain/* > out || code=$?
[ "$code" = 1 ]
[ "$(tail -n 1 out)" = 'FAIL: the folder matches revision 1000. The latest is 2000.' ]
[ "$(grep -c 'carried out fully' out)" = 1000 ]
[ "$(grep -c 'never carried out' out)" = 1000 ]

# Each amendment moves the same file on, and it's lost. All but the last say where it ends up.
mkdir lost trail
echo '4294967295 0 0' > manifest
for n in $(seq $amendments); do
  printf 'amendment %d with 1 change\nmove %d -> %d\n' "$n" $((n - 1)) "$n" > "trail/$n"
done

code=0
"$PROGRAM" check --latest $amendments lost manifest trail/* > out || code=$?
[ "$code" = 1 ]
[ "$(grep -c 'still to add: [0-9]*, later moved to 2000$' out)" = 1999 ]

# This path is longer than any that a system call takes.
path=$(printf 'level/%.0s' $(seq 1500))
mkdir deep
(cd deep && mkdir -p "$path" && find . -type d -empty -execdir touch {}/file \;)
echo "4294967295 0 ${path}file" > manifest
"$PROGRAM" check deep manifest > out
rm -r deep

# The file is sparse, so it takes no room.
mkdir huge
truncate -s 4100M huge/capture.bin
printf 'end' >> huge/capture.bin
(cd huge && cksum capture.bin) > manifest
"$PROGRAM" check huge manifest > out
