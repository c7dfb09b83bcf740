#!/bin/sh
# Tries the built program, $PROGRAM, on long chains, a deep tree and a file of over 4 GiB.
set -eu

files=20000
amendments=2000

# Amendment N moves file N, and the folder has had only the first half of them.
mkdir -p many/old many/new chain
(cd many/old && seq $((amendments / 2 + 1)) $files | xargs touch)
(cd many/new && seq $((amendments / 2)) | xargs touch)
seq $files | sed 's|^|4294967295 0 old/|' > manifest
for n in $(seq $amendments); do
  printf 'amendment %d\nmove old/%d -> new/%d\n' "$n" "$n" "$n" > "chain/$n"
done

code=0
"$PROGRAM" check many manifest chain/* > out || code=$?
[ "$code" = 1 ]
[ "$(tail -n 1 out)" = 'FAIL: the folder matches revision 1000. The latest is 2000.' ]
[ "$(grep -c 'carried out fully' out)" = 1000 ]
[ "$(grep -c 'never carried out' out)" = 1000 ]

# As many ignored files again only add a section to the report.
mkdir many/browsed
(cd many/browsed && seq $files | xargs mkdir && seq $files | sed 's|$|/.DS_Store|' | xargs touch)
code=0
"$PROGRAM" check --ignore .DS_Store many manifest chain/* > ignoring || code=$?
[ "$code" = 1 ]
[ "$(grep -c '^  browsed/[0-9]*/\.DS_Store$' ignoring)" = $files ]
sed '/^Ignored$/,/^$/d' ignoring | cmp - out
rm -r many/browsed

# A draft would move the other half back, so each of its lines is an undo.
code=0
"$PROGRAM" draft many manifest chain/* > out 2> err || code=$?
[ "$code" = 1 ]
[ ! -s out ]
"$PROGRAM" draft --undo many manifest chain/* > many/draft
[ "$(head -n 1 many/draft)" = 'amendment 2001 with 1000 changes' ]
[ "$(tail -n +2 err)" = "$(tail -n +2 many/draft)" ]
"$PROGRAM" check --latest 2001 many manifest chain/* many/draft > out
rm many/draft

# A folder of files with the same contents is renamed, and each keeps its own name.
"$PROGRAM" freeze many > manifest
mv many/old many/renamed
"$PROGRAM" draft many manifest > draft
[ "$(grep -c '^move old/\([0-9]*\) -> renamed/\1$' draft)" = 19000 ]
"$PROGRAM" check --latest 1 many manifest draft > out

# Each amendment moves the same file on, and it's lost. All but the last say where it ends up.
mkdir lost trail
echo '4294967295 0 0' > manifest
for n in $(seq $amendments); do
  printf 'amendment %d with 1 change\nmove %d -> %d\n' "$n" $((n - 1)) "$n" > "trail/$n"
done

code=0
"$PROGRAM" check --latest $amendments lost manifest trail/* > out || code=$?
[ "$code" = 1 ]
[ "$(grep -c 'still to add: [0-9]*, later moved to 2000$' out)" = 1999 ]

# Many files are withdrawn while ignored copies of them stay, and each path is then filled again.
mkdir copies
(cd copies && seq $files | xargs mkdir && for n in $(seq $files); do echo "$n" > "$n/.DS_Store"; done)
"$PROGRAM" freeze copies | sed 's|/\.DS_Store$|/log|' > manifest
code=0
"$PROGRAM" draft --ignore .DS_Store copies manifest > out 2> err || code=$?
[ "$code" = 1 ]
[ "$(grep -c '^[0-9]*/\.DS_Store$' err)" = $files ]

(echo 'amendment 1' && seq $files | sed 's|.*|withdraw &/log|') > first
(echo 'amendment 2' && sed 's|^|add |' manifest) > second
(cd copies && seq 2 $files | sed 's|$|/log|' | xargs touch)
code=0
"$PROGRAM" check --ignore .DS_Store copies manifest first second > out || code=$?
[ "$code" = 1 ]
[ "$(grep -c 'DS_Store: not listed in any revision$' out)" = $files ]
[ "$(grep -c 'still to check: [0-9]*/log, filled again by amendment 2$' out)" = $((files - 1)) ]
rm -r copies

# This path is longer than any that a system call takes.
path=$(printf 'level/%.0s' $(seq 1500))
mkdir deep
(cd deep && mkdir -p "$path" && find . -type d -empty -execdir touch {}/file \;)
echo "4294967295 0 ${path}file" > manifest
"$PROGRAM" check deep manifest > out
"$PROGRAM" freeze deep | cmp - manifest
rm -r deep

# The file is sparse, so it takes no room.
mkdir huge
truncate -s 4100M huge/capture.bin
printf 'end' >> huge/capture.bin
(cd huge && cksum capture.bin) > manifest
"$PROGRAM" check huge manifest > out
"$PROGRAM" freeze huge | cmp - manifest
