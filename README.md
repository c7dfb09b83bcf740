# evidence

`evidence` checks that a folder of test evidence still holds the files that its records say it
should. It's a command-line program for Linux, and it only reads your files.

There are two kinds of record, which this page calls *documents*. A *manifest* lists the path, size
and checksum of each file at the time that the evidence was frozen. An *amendment* is a numbered
list of later changes, which add, replace, move or withdraw files. Together they form a *chain*. A
*revision* is what the folder should hold at one point in that chain: the manifest gives revision 0,
and amendment N gives revision N.

The program tells a reviewer which revision the folder really matches, which amendments were carried
out fully, partly or never, and which files no revision explains. It can also print the documents
for you.

## Building it

With the Stet toolchain installed, run this at the top of the project. It builds the program, and
puts it on this shell's PATH as `evidence`.

```sh
stet build -o tmp/evidence
export PATH="$PWD/tmp:$PATH"
```

## An example

In an empty folder, make some evidence, freeze it and check it:

```sh
mkdir run
echo 'plan' > run/plan.txt
echo 'draft' > run/draft.txt
evidence freeze run > run/manifest
evidence check run run/manifest
```

```text
Revisions
  0: matches

Left out, as documents of this check
  manifest

PASS: the folder matches revision 0. The latest is 0.
```

Now change the folder, and have the program draft the amendment that records the change:

```sh
echo 'better plan' > run/plan.txt
rm run/draft.txt
evidence draft run run/manifest > run/amendment-1
cat run/amendment-1
```

```text
amendment 1 with 2 changes
withdraw draft.txt
replace 1126285821 12 plan.txt
```

If the withdrawn file later comes back, along with a stray one, the check fails and says why:

```sh
echo 'draft' > run/draft.txt
echo 'oops' > run/notes.txt
evidence check --latest 1 run run/manifest run/amendment-1
```

```text
Revisions
  0: 2 differences
  1: 2 differences

Amendments
  1: carried out partly (1 done, 1 outstanding)
    still to remove: draft.txt

Differences from revision 1
  draft.txt: still present, though amendment 1 withdrew it
  notes.txt: not listed in any revision

Files that no revision explains
  notes.txt: checksum 3276391223 and size 5

Left out, as documents of this check
  amendment-1
  manifest

FAIL: the folder matches no revision, and is closest to 1 (2 differences). The latest is 1.
```

A new draft won't cover that up:

```sh
evidence draft run run/manifest run/amendment-1
```

```text
evidence: these lines would reverse earlier amendments, so they need --undo:
add 1917095873 6 draft.txt
```

## What's proved, and what's only tested

`stet prove` proves these rules for every input, once the program has read it. Contents count as the
same if their checksums and sizes are.

- **The chain.** Each line of a document, apart from blank lines, comments and the header, gives one
  change, and an amendment with a count has just that many. Each revision is the one before it,
  changed as its amendment says. None comes from or after an amendment that replaces, moves or
  withdraws something absent, and no amendment is dropped without breaking the chain.
- **The verdict.** A folder passes exactly when the chain is unbroken and the folder is its latest
  revision, apart from files that are left out or ignored. With `--latest N`, that's revision N. So
  nothing passes with a missing or altered file, a link, or a withdrawn file at its old path. If
  `check` gives a verdict, its exit code is 0 for a pass and 1 otherwise.
- **Files that are set aside.** Just the files described below are left out or ignored, and the
  report names each ignored one.
- **The findings.** A revision has no differences exactly when the rest of the folder matches it. A
  file there is unexplained exactly when no valid revision lists those contents at that path.
- **The amendments.** One is judged fully carried out only if none of its work is left, and flatly
  never carried out only if all of it is. The work that's left is never to remove a path that a
  later valid amendment fills.
- **Freezing and drafting.** A manifest has just the folder's files, apart from those set aside.
  Once a draft's changes have made the next revision, the folder passes with the same names ignored.
  Without `--undo`, no draft has an undo.
- **Your files.** The program changes none, apart from writing its standard output and error.

These jobs are only tested, by `stet test --scripts`:

- Reading the command line, the documents' files and the folder. That includes computing checksums,
  following no link, finding a path's last part, and telling which files are documents or output.
- Reading what a line or a count means, refusing every cut in an amendment that has a count, and
  finding a name that's both a file and a folder.
- Recording where each move goes, choosing the closest revision, and calling a step done, superseded
  or unclear.
- Finding a draft's moves, and printing a manifest or a draft that reads back as it was meant.
- The `list` command, the words and exit codes of refusals, and the report's wording and order, even
  its PASS or FAIL.

The tests use examples, generated inputs and slow models. They run on a real disk, and on a
simulated one that fails or changes during the survey of the folder. For the exact claims, and some
finer ones, run `stet prove --list-claims`.

## The commands

    evidence check [--latest N] [--ignore NAME]... FOLDER MANIFEST [AMENDMENT...]
    evidence list [--revision N] MANIFEST [AMENDMENT...]
    evidence freeze [--ignore NAME]... FOLDER
    evidence draft [--latest N] [--undo] [--ignore NAME]... FOLDER MANIFEST [AMENDMENT...]

`check` exits with 0 if the chain is valid and the folder is exactly its latest revision, and with 1
if not. `list` needs no folder. It prints a revision's files as a manifest, or exits with 1 if the
chain breaks before that revision. Both exit with 2 if they can't give an answer.

`--latest N` says which revision is due. An unbroken chain that ends before N is then broken at the
next amendment, which is missing. If any amendment's number is above N, there's no report, and
`check` exits with 2.

The documents may be kept in the folder, as regular files. One that's named on the command line is
*left out* of the comparison, and the report says so, unless a valid revision lists its path.

## The documents

A manifest has a line for each file, as POSIX `cksum` prints it: `CHECKSUM SIZE PATH`. That checksum
catches most accidents, but not a forgery.

**It can't tell apart files of one size that each end in their own big-endian CRC-32/MPEG-2,** as
firmware images may. They all have the same checksum, so the wrong build passes. The same goes for
CRC-32/BZIP2 and CRC-32/CKSUM, but not for zlib's CRC-32. To avoid it, compress such a file with
`gzip` before it's recorded, and keep the compressed file as the evidence.

The manifest is revision 0, and amendment N makes revision N:

    amendment 2 with 4 changes
    # Blank lines and lines like this are skipped.
    add 930766865 9 logs/run 2.log
    replace 4294967295 0 plan.txt
    move logs/run.log -> logs/run 1.log
    withdraw draft.txt

The count is optional, and may be followed by `change` or `changes`. An amendment that gives one
must have exactly that many add, replace, move and withdraw lines, and a line break after the last.
If not, it's refused, with exit code 2.

In either document, a comment with a carriage return anywhere but as the last byte of its line is
refused too, with exit code 2, since an editor may show the rest as a line of its own.

A path is relative to the folder and may have spaces. One that begins with a quote, or has a line
break, a carriage return or an arrow, goes in double quotes, inside which `\\`, `\"` and `\xHH` are
escapes. `freeze` and `draft` quote such names, but `cksum` doesn't.

An amendment's lines take effect together, so two files can swap places. The chain is invalid from
the first amendment that:

- is missing from the numbering, or is given twice
- replaces, moves or withdraws a file that's absent from the previous revision, or does so twice
- puts a file where one remains, or puts two at one path
- needs a name to be both a file and a folder

The folder is still compared with the revisions before that one.

## Freezing and drafting

`freeze` prints a folder's manifest, in the form and order that `list` uses. `draft` prints the next
amendment, with its count, which takes the latest revision to what the folder holds. It treats the
documents and `--latest` as `check` does, and leaves out the same files. Its lines are in the order
of their first paths.

- A path that's in both, with other contents, is replaced, and is never part of a move.
- A path that's gone and a new one with the same checksum and size make a move. If several have
  those contents, the first gone goes to the first new, and so on. **This is a guess,** since the
  folder can't show which file went where, so read a draft's moves before you issue it.
- Any other path that's gone is withdrawn, and any other new one is added.

If an amendment wasn't carried out, a draft would just reverse it, and the folder would pass. So
without `--undo`, a draft is refused if any of its lines is an *undo*, and the message gives those
lines. An undo is a line that:

- adds, replaces or moves a file, so that a path gets contents that an earlier revision had there
- adds or replaces with contents that an earlier revision had anywhere, and the latest has nowhere
- withdraws a path that an earlier revision lacked

Standard output may be a regular file in the folder, which is then left out. Use `>` for that. A
file that's written through a pipe, as by `tee`, can't be told from evidence. The shell empties the
file before the command starts, so a refusal can't save one that you named by mistake.

A refusal prints nothing on standard output. The first of these that applies gives its exit code:

1. Bad arguments, or documents that `check` gives no report on: 2.
2. A broken chain: 1.
3. A folder that can't be read in full or is seen to change, or output that's at a path that some
   revision lists or is one of the given documents: 2.
4. Links, pipes, sockets or devices in the folder: 1.
5. An undo, without `--undo`: 1.
6. A draft that would withdraw a file that isn't empty, while an ignored file has those contents: 1.
   The folder would fail with that draft, so `--undo` doesn't lift this. The message names each such
   ignored file.

## Ignoring files

Browsing a folder can leave `.DS_Store` or `Thumbs.db` in it. `check`, `freeze` and `draft` take
`--ignore NAME`, as often as you like, and then ignore each regular file of that name, at any depth:

    evidence check --ignore .DS_Store --ignore Thumbs.db run run/manifest

NAME is compared with the last part of a path, byte for byte, with no wildcards, quotes or escapes.
It may match nothing, and may begin with one dash. One that's empty, has a slash or begins with two
dashes gives exit code 2, so a forgotten NAME can't swallow `--latest`.

An ignored file is no difference from any revision, and isn't unexplained. The report lists it under
`Ignored`, just before the verdict. `freeze` and `draft` say nothing of it, and the documents don't
record the names, so give `check` the same options.

Whatever their names, these aren't ignored:

- A file at a path that any valid revision lists. So `--ignore` can't hide an altered or withdrawn
  file at its listed path, even a `.DS_Store` that was recorded by mistake.
- A file that isn't empty, and has the checksum and size that a file was listed with when a valid
  amendment withdrew it, even if a revision still lists those contents elsewhere. Only `withdraw`
  lines count, and not what was replaced or moved.
- A folder, whose files count as usual, or a link, pipe, socket or device.
- A document that's left out, which the report lists only as that.

## How an amendment is judged

Each path that it names is a step, so a move is two. A step is *done*, *outstanding*, *superseded*
(the path is as a later amendment has it) or *unclear* (the path would look the same either way).

If later amendments move a step's file, it's followed. The step is done if the file is at its new
path, unless an earlier revision had the same contents there. It's outstanding if the file is lost
or wrong there, and no later amendment accounts for that. The report names a step by its own path,
and adds where the last of those moves puts the file, if that's elsewhere, as in `still to replace:
a, later moved to d`. A file is followed until it's replaced or withdrawn.

If a step empties a path, and a later valid amendment adds or moves a file there, what's at the path
may be that file. So the report doesn't say to remove it. It names the first such amendment, as in
`still to check: run.log, filled again by amendment 2`.

An amendment was carried out fully if no step is outstanding, partly if some are and some are done,
and otherwise never. The report says "presumably" if no step is done or outstanding, and before
"never" unless every step is outstanding. If all of them are unclear, it presumes that just the
amendments up to the closest revision were carried out. It lists the outstanding steps, except
after a flat "never".

## Limits

These problems can go unnoticed:

- Without `--latest`, nothing shows that the last amendments were left off. A folder that still
  holds a file that they withdrew passes.
- Without a count, nothing shows that an amendment lost its last lines, or the end of its last path.
  The same folder passes. An amendment that's cut off at its number has lost its count too, and
  reads as one with no changes.
- A manifest has no count. If it loses its last lines, a folder that lacks those files passes, and
  an empty folder passes with an empty manifest.
- A file that ends in its own CRC may be swapped for another like it, as "The documents" explains.
- A draft records what's there. A lost or damaged file is drafted as withdrawn or replaced, unless
  that's an undo.
- Against a manifest alone, a draft of an empty or wrong folder, such as a disk that isn't mounted,
  can withdraw everything, and exits with 0.
- Not all forgotten work makes an undo. For example, if a replacement is forgotten and the file is
  then moved, a draft accepts the old contents as long as another listed file has them too. So run
  `check` before you draft.
- A withdrawn file is known only by its path and its contents. So at a new path with a name that's
  given to `--ignore`, an empty or edited withdrawn file still passes. The report lists it under
  `Ignored`.
- That the folder stayed still during the survey is checked on every run, from sizes and times of
  change. That can miss a change within one tick of the disk's clock, or one by a program that has
  the file mapped into memory.
- The documents are read before the survey, and one that's edited in between is used as it was.

These answers may surprise you:

- A damaged file can make every amendment to its path flatly "never carried out", even if they all
  were carried out.
- An ignored file that can't be read, or that changes during the survey, still gives exit code 2.
- Two Unicode spellings of a name, such as `café` with and without a combining accent, are two
  paths, though they look the same in a report.

NOTES.md has the remaining rules, for odd cases such as hard links and line endings.
