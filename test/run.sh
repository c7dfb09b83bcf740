#!/bin/sh
# Tries the built program, $PROGRAM, on a real file system. It runs in an empty folder.
set -eu

# Runs a command, saves what it prints in the files out and err, and checks its exit code.
expect_exit() {
  expected_code=$1
  shift
  code=0
  "$@" > out 2> err || code=$?
  if [ "$code" != "$expected_code" ]; then
    echo "$*: expected exit code $expected_code, but got $code: $(cat out err)"
    exit 1
  fi
}

expect_text() {
  grep -qF -- "$2" "$1" || { echo "expected '$2' in $1, but got: $(cat "$1")"; exit 1; }
}

mkdir -p folder/logs
printf 'plan\n' > folder/plan.txt
seq 300000 > 'folder/logs/run 1.log'
: > folder/empty
(cd folder && find . -type f -exec cksum {} +) > manifest

expect_exit 0 "$PROGRAM" list manifest
(cd folder && cksum empty 'logs/run 1.log' plan.txt) | diff - out

# The checksums agree with cksum's, and the check changes nothing.
find folder -printf '%p %s %C@\n' > before
expect_exit 0 "$PROGRAM" check folder manifest
find folder -printf '%p %s %C@\n' | diff before -

# The folder may be named through a link, and a document may be a pipe.
ln -s folder current
expect_exit 0 "$PROGRAM" check current manifest
cat manifest | expect_exit 0 "$PROGRAM" check folder/ /dev/stdin

# A link to the right contents doesn't stand in for a file, or for a folder.
mv folder/plan.txt folder/logs .
ln -s ../plan.txt ../logs folder
expect_exit 1 "$PROGRAM" check folder manifest
expect_text out 'plan.txt: a symbolic link, where a regular file is required'
expect_text out 'logs/run 1.log: missing'
expect_text out 'logs: a symbolic link'
rm folder/plan.txt folder/logs
mv plan.txt logs folder

# Nor does a pipe, which would hang whatever read it.
rm folder/empty
mkfifo folder/empty
expect_exit 1 timeout 20 "$PROGRAM" check folder manifest
expect_text out 'empty: a pipe, socket or device, where a regular file is required'

# A withdrawn file has to go, even if all that's left is a dangling link.
printf 'amendment 1\nwithdraw empty\n' > first
rm folder/empty
ln -s nowhere folder/empty
expect_exit 1 "$PROGRAM" check folder manifest first
expect_text out 'empty: still present, though amendment 1 withdrew it'
rm folder/empty
expect_exit 0 "$PROGRAM" check folder manifest first

# A name needn't be UTF-8, and is the same whether a document has its bytes or escapes them.
odd=$(printf 'caf\351')
printf 'x' > "folder/$odd"
expect_exit 1 "$PROGRAM" check folder manifest first
expect_text out '"caf\xe9": not listed in any revision'
for spelling in "$odd" '"caf\xe9"'; do
  printf 'amendment 2\nadd %s %s\n' "$(printf 'x' | cksum)" "$spelling" > second
  expect_exit 0 "$PROGRAM" check folder manifest first second
done

# The documents may be in the folder.
mv manifest first second folder
(cd folder && "$PROGRAM" check . manifest first second) > out
expect_text out 'Left out, as documents of this check'

# A report that was lost is no verdict.
expect_exit 2 sh -c 'cd folder && "$PROGRAM" check . manifest first second > /dev/full'

# A manifest may be printed into its folder, to a pipe, to a device or to a file that's gone.
mkdir -p run/logs
printf 'plan\n' > run/plan.txt
seq 300000 > 'run/logs/run 1.log'
(cd run && cksum 'logs/run 1.log' plan.txt) > expected
"$PROGRAM" freeze run | diff expected -
"$PROGRAM" freeze run > /dev/null
(rm gone && "$PROGRAM" freeze run) > gone
expect_exit 2 sh -c '"$PROGRAM" freeze run > /dev/full'
"$PROGRAM" freeze run > run/manifest
diff expected run/manifest
expect_exit 0 "$PROGRAM" check run run/manifest

# So may a draft, but not over a file of the chain, or over a document.
mv run/logs run/bench
"$PROGRAM" draft run run/manifest > run/amendment-1
printf 'amendment 1 with 1 change\nmove logs/run 1.log -> bench/run 1.log\n' | diff - run/amendment-1
expect_exit 0 "$PROGRAM" check --latest 1 run run/manifest run/amendment-1
for output in plan.txt manifest amendment-1; do
  expect_exit 2 sh -c '"$PROGRAM" draft run run/manifest run/amendment-1 >> run/'$output
  expect_text err 'standard output is'
done
expect_exit 0 "$PROGRAM" check --latest 1 run run/manifest run/amendment-1

# Neither command changes anything.
find run -printf '%p %s %C@\n' > before
expect_exit 0 "$PROGRAM" freeze run
expect_exit 0 "$PROGRAM" draft run run/manifest run/amendment-1
find run -printf '%p %s %C@\n' | diff before -

# A pipe in the folder is refused, even if it's the output.
mkfifo run/pipe
expect_exit 1 timeout 20 sh -c '"$PROGRAM" freeze run 1<> run/pipe'
expect_text err 'pipe: a pipe, socket or device'
rm run/pipe

# A name to ignore needn't be UTF-8, and is compared byte for byte. Nothing is deleted.
mkdir -p desk/logs
: > "desk/logs/$odd"
: > desk/café
"$PROGRAM" freeze --ignore "$odd" desk > desk/manifest
(cd desk && cksum café) | diff - desk/manifest
: > "desk/$odd"
"$PROGRAM" draft --ignore "$odd" desk desk/manifest > desk/amendment-1
echo 'amendment 1 with 0 changes' | diff - desk/amendment-1
expect_exit 0 "$PROGRAM" check --ignore "$odd" desk desk/manifest desk/amendment-1
[ "$(sed -n '/^Ignored$/,/^$/p' out)" = "$(printf '%s\n' Ignored '  "caf\xe9"' '  "logs/caf\xe9"')" ]
expect_exit 1 "$PROGRAM" check --ignore "$(printf 'caf\350')" desk desk/manifest desk/amendment-1

# Two builds that each end in their own CRC-32/MPEG-2 look the same, until they're compressed.
mkdir plain packed
printf 'v1\104\046\152\205' | tee plain/fw | gzip -n > packed/fw.gz
"$PROGRAM" freeze plain > plain/manifest
"$PROGRAM" freeze packed > packed/manifest
printf 'v2\111\145\114\134' | tee plain/fw | gzip -n > packed/fw.gz
expect_exit 0 "$PROGRAM" check plain plain/manifest
expect_exit 1 "$PROGRAM" check packed packed/manifest

expect_exit 2 "$PROGRAM" list missing
expect_text err 'no such file or folder'

expect_exit 0 "$PROGRAM" --help
expect_text out usage
