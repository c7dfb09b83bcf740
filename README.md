# evidence

Checks a folder of test evidence against a manifest and its chain of amendments. It says which
revision the folder really matches, which amendments were carried out fully, partly or never, and
which files no revision explains. It can also print those documents for you. It runs on Linux, and
only reads.

    evidence check [--latest N] [--ignore NAME]... FOLDER MANIFEST [AMENDMENT...]
    evidence list [--revision N] MANIFEST [AMENDMENT...]
    evidence freeze [--ignore NAME]... FOLDER
    evidence draft [--latest N] [--undo] [--ignore NAME]... FOLDER MANIFEST [AMENDMENT...]

`check` exits with 0 if the chain is valid and the folder is exactly its latest revision, and with 1
if not. `list` needs no folder. It prints a revision's files as a manifest, or exits with 1 if the
chain breaks before that revision. Both exit with 2 if they can't give an answer.

`--latest N` says which revision is due. An unbroken chain that ends before N is then broken at the
next amendment, which is missing. If any amendment's number is above N, there's no report, and
`check` exits with 2.

To build it, run `stet build`, and put tmp/main on your PATH as `evidence`.

## An example

```sh
mkdir run
echo 'plan' > run/plan.txt
echo 'draft' > run/draft.txt
evidence freeze run > run/manifest

echo 'better plan' > run/plan.txt
rm run/draft.txt
evidence draft run run/manifest > run/amendment-1
cat run/amendment-1
```

```text
amendment 1 with 2 changes
withdraw draft.txt
replace 1126285821 12 plan.txt
```

Later, the withdrawn file comes back, with a stray one:

```sh
echo 'draft' > run/draft.txt
echo 'oops' > run/notes.txt
evidence check --latest 1 run run/manifest run/amendment-1
```

```text
Revisions
  0: 2 differences
  1: 2 differences

Amendments
  1: carried out partly (1 done, 1 outstanding)
    still to remove: draft.txt

Differences from revision 1
  draft.txt: still present, though amendment 1 withdrew it
  notes.txt: not listed in any revision

Files that no revision explains
  notes.txt: checksum 3276391223 and size 5

Left out, as documents of this check
  amendment-1
  manifest

FAIL: the folder matches no revision, and is closest to 1 (2 differences). The latest is 1.
```

A new draft won't cover that up:

```sh
evidence draft run run/manifest run/amendment-1
```

```text
evidence: these lines would reverse earlier amendments, so they need --undo:
add 1917095873 6 draft.txt
```

## The documents

A manifest has a line for each file, as POSIX `cksum` prints it: `CHECKSUM SIZE PATH`. That checksum
catches most accidents, but not a forgery.

**It can't tell apart files of one size that each end in their own big-endian CRC-32/MPEG-2,** as
firmware images may. They all have the same checksum, so the wrong build passes. The same goes for
CRC-32/BZIP2 and CRC-32/CKSUM, but not for zlib's CRC-32. To avoid it, compress such a file with
`gzip` before it's recorded, and keep the compressed file as the evidence.

The manifest is revision 0, and amendment N makes revision N:

    amendment 2 with 4 changes
    # Blank lines and lines like this are skipped.
    add 930766865 9 logs/run 2.log
    replace 4294967295 0 plan.txt
    move logs/run.log -> logs/run 1.log
    withdraw draft.txt

The count is optional, and may be followed by `change` or `changes`. An amendment that gives one
must have exactly that many add, replace, move and withdraw lines, and a line break after the last.
If not, it's refused, with exit code 2.

In either document, a comment with a carriage return anywhere but as the last byte of its line is
refused too, with exit code 2, since an editor may show the rest as a line of its own.

A path is relative to the folder and may have spaces. One that begins with a quote, or has a line
break, a carriage return or an arrow, goes in double quotes, inside which `\\`, `\"` and `\xHH` are
escapes. `freeze` and `draft` quote such names, but `cksum` doesn't.

An amendment's lines take effect together, so two files can swap places. The chain is invalid from
the first amendment that:

- is missing from the numbering, or is given twice
- replaces, moves or withdraws a file that's absent from the previous revision, or does so twice
- puts a file where one remains, or puts two at one path
- needs a name to be both a file and a folder

The folder is still compared with the revisions before that one.

## Freezing and drafting

`freeze` prints a folder's manifest, in the form and order that `list` uses. `draft` prints the next
amendment, with its count, which takes the latest revision to what the folder holds. It treats the
documents and `--latest` as `check` does, and leaves out the same files. Its lines are in the order
of their first paths.

- A path that's in both, with other contents, is replaced, and is never part of a move.
- A path that's gone and a new one with the same checksum and size make a move. If several have
  those contents, the first gone goes to the first new, and so on. **This is a guess,** since the
  folder can't show which file went where, so read a draft's moves before you issue it.
- Any other path that's gone is withdrawn, and any other new one is added.

If an amendment wasn't carried out, a draft would just reverse it, and the folder would pass. So
without `--undo`, a draft is refused if any of its lines is an *undo*, and the message gives those
lines. An undo is a line that:

- adds, replaces or moves a file, so that a path gets contents that an earlier revision had there
- adds or replaces with contents that an earlier revision had anywhere, and the latest has nowhere
- withdraws a path that an earlier revision lacked

Standard output may be a regular file in the folder, which is then left out. Use `>` for that. A
file that's written through a pipe, as by `tee`, can't be told from evidence. The shell empties the
file before the command starts, so a refusal can't save one that you named by mistake.

A refusal prints nothing on standard output. The first of these that applies gives its exit code:

1. Bad arguments, or documents that `check` gives no report on: 2.
2. A broken chain: 1.
3. A folder that can't be read in full or is seen to change, or output that's at a path that some
   revision lists or is one of the given documents: 2.
4. Links, pipes, sockets or devices in the folder: 1.
5. An undo, without `--undo`: 1.
6. A draft that would withdraw a file that isn't empty, while an ignored file has those contents: 1.
   The folder would fail with that draft, so `--undo` doesn't lift this. The message names each such
   ignored file.

## Ignoring files

Browsing a folder can leave `.DS_Store` or `Thumbs.db` in it. `check`, `freeze` and `draft` take
`--ignore NAME`, as often as you like, and then ignore each regular file of that name, at any depth:

    evidence check --ignore .DS_Store --ignore Thumbs.db run run/manifest

NAME is compared with the last part of a path, byte for byte, with no wildcards, quotes or escapes.
It may match nothing, and may begin with one dash. One that's empty, has a slash or begins with two
dashes gives exit code 2, so a forgotten NAME can't swallow `--latest`.

An ignored file is no difference from any revision, and isn't unexplained. The report lists it under
`Ignored`, just before the verdict. `freeze` and `draft` say nothing of it, and the documents don't
record the names, so give `check` the same options.

Whatever their names, these aren't ignored:

- A file at a path that any valid revision lists. So `--ignore` can't hide an altered or withdrawn
  file at its listed path, even a `.DS_Store` that was recorded by mistake.
- A file that isn't empty, and has the checksum and size that a file was listed with when a valid
  amendment withdrew it, even if a revision still lists those contents elsewhere. Only `withdraw`
  lines count, and not what was replaced or moved.
- A folder, whose files count as usual, or a link, pipe, socket or device.
- A document that's left out, which the report lists only as that.

## What can go unnoticed

- Without `--latest`, nothing shows that the last amendments were left off. A folder that still
  holds a file that they withdrew passes.
- Without a count, nothing shows that an amendment lost its last lines, or the end of its last path.
  The same folder passes. An amendment that's cut off at its number has lost its count too, and
  reads as one with no changes.
- A manifest has no count. If it loses its last lines, a folder that lacks those files passes, and
  an empty folder passes with an empty manifest.
- A file that ends in its own CRC may be swapped for another like it, as "The documents" explains.
- A draft records what's there. A lost or damaged file is drafted as withdrawn or replaced, unless
  that's an undo.
- Not all forgotten work makes an undo. For example, if a replacement is forgotten and the file is
  then moved, a draft accepts the old contents as long as another listed file has them too. So run
  `check` before you draft.
- A withdrawn file is known only by its path and its contents. So at a new path with a name that's
  given to `--ignore`, an empty or edited withdrawn file still passes. The report lists it under
  `Ignored`.

## How an amendment is judged

Each path that it names is a step, so a move is two. A step is *done*, *outstanding*, *superseded*
(the path is as a later amendment has it) or *unclear* (the path would look the same either way).

If later amendments move a step's file, it's followed. The step is done if the file is at its new
path, unless an earlier revision had the same contents there. It's outstanding if the file is lost or
wrong there, and no later amendment accounts for that. The report names a step by its own path, and
adds where the last of those moves puts the file, if that's elsewhere, as in
`still to replace: a, later moved to d`. A file is followed until it's replaced or withdrawn.

If a step empties a path, and a later valid amendment adds or moves a file there, what's at the path
may be that file. So the report doesn't say to remove it. It names the first such amendment, as in
`still to check: run.log, filled again by amendment 2`.

An amendment was carried out fully if no step is outstanding, partly if some are and some are done,
and otherwise never. The report says "presumably" if no step is done or outstanding, and before
"never" unless every step is outstanding. If all of them are unclear, it presumes that just the
amendments up to the closest revision were carried out. It lists the outstanding steps, except
after a flat "never".

## What's proved

The rules below are proved of what the program has read. The reading is only tested: that of the
command line, the documents' files and the folder, including its checksums and which of its files
are documents or the output. The `list` command and the report's wording, even its PASS or FAIL, are
only tested too. Contents count as the same if their checksums and sizes are.

Of the documents:

- If one is accepted, each line that isn't blank, a comment or the header gives one change, in
  order, and nothing else does. What a line means is only tested.
- If one is accepted, none of its comments has a carriage return before the last byte of its line.
- If an amendment with a count is accepted, it has just that many changes, and a line break follows
  each. That the count is read rightly, and that every cut is refused, are only tested.
- Each revision is the one before it, changed just as the amendment of its number says. None comes
  from or after an amendment that replaces, moves or withdraws something absent, takes a file twice
  or leaves two at one path. No amendment is dropped without breaking the chain.
- The chain breaks only at such an amendment, at a number that's really missing or repeated, or at a
  name that was found to be both a file and a folder. Finding those names is only tested.

Of the folder:

- A file is left out exactly when it's a document, is a regular file, and is at a path that no valid
  revision lists.
- A file is ignored exactly when it's a regular file with one of the given names, isn't a document,
  is at a path that no valid revision lists, and is empty or has contents that no valid amendment's
  `withdraw` line took away. Finding a path's last part is only tested.
- The printed report has each ignored file's path. That it's under `Ignored`, once and in order, and
  how it's spelled, are only tested.
- The verdict is a pass exactly when the chain is unbroken and the rest of the folder is the latest
  revision. So nothing passes with a missing or altered file, a link, a pipe, or a withdrawn file at
  its old path, even if that's one of the documents or has a name to ignore. At any path, a file
  with a withdrawn file's contents passes only if it's empty, is a document, or is what the latest
  revision has there.
- If `check` gives a verdict, its code is 0 for a pass and 1 otherwise.
- With `--latest N`, a pass needs an unbroken chain that ends at revision N. What's reported if the
  chain ends elsewhere is only tested.

Of the findings that go into the report, about the files that aren't left out or ignored:

- A revision has no differences exactly when the folder has its files and nothing else.
- Each path that differs from the last valid revision has a finding, and no other does. An outdated
  file is as the revision that's named has it. A file that's still present was taken away by the
  amendment that's named, and never put back. One that's "not listed" is in no valid revision.
- A file is unexplained exactly when no valid revision lists those contents at that path.
- An amendment is judged fully carried out only if nothing is left to do for any of its steps. That
  means that each path it names is as that revision or a later one has it, or that the file is where
  later moves took it. If a later amendment moves the file, its being gone from the old path isn't
  enough: the same test applies to the new one.
- If nothing is left to do, it's judged fully carried out, unless it comes after the closest
  revision and all its steps are unclear. Which revision is closest, and whether a step is called
  done, superseded or unclear, are only tested.
- It's judged never carried out, and not just presumably, exactly when it has steps and all of them
  are left to do.
- The path that a step's file is "later moved to" is where the last of those moves puts it. That
  each single move is recorded with the right path is only tested, here and above.
- The work that's left for a step is never to remove a path that a later valid amendment fills. The
  amendment that's found to fill it again is the first that does. Printing that is only tested.

Of `freeze` and `draft`:

- The manifest's files are just the folder's, apart from the output and those with a name to ignore.
  It's refused exactly when there's a link, pipe, socket or device.
- Each path at which the folder differs from the latest revision is in just one of a draft's
  changes, and no other is in any. A file that's left out or ignored is no difference. Each change
  is true of the folder, and a move is from a path that's gone to a new one with the same contents.
  That every possible move is found, which paths are paired, and the lines' order are only tested.
- A draft takes no file that's absent, takes none twice and leaves no two at one path. Once those
  changes have made the next revision, the folder passes with the same names ignored. That the
  printed text of either document reads back as it was meant, and has no name that's both a file and
  a folder, is only tested.
- Without `--undo`, no draft has an undo, and a folder that's exactly an earlier revision gets no
  draft with any change.
- Once the folder has been read, a draft is refused for just four reasons, in this order: output at
  a listed path, a link or the like, undos without `--undo`, and withdrawing the contents of an
  ignored file that isn't empty. The third has every undo and no other line, and the fourth every
  such file and no other. The order of those files, other refusals, and all refusals' words and exit
  codes are only tested.
- Nothing is printed on standard output but that manifest, or that draft for an unbroken chain.

The program never changes a file, apart from writing its standard output and error.

## What's only tested

- On drawn documents, with odd names in every spelling: that they're accepted and each line is read
  as it was meant, that a line with a mistake at its start is refused, that an amendment with a
  count is refused if it's cut at any byte from there to its last line break, and that what `list`
  prints reads back as the same files.
- Against slow models: which names are both a file and a folder, and the report's whole text, apart
  from why a chain is broken and what's left out. That covers the counts of differences, partly or
  never, moved or withdrawn, and that the words agree with the findings and the verdict.
- On drawn amendments that are acted out with some lines forgotten: that one isn't called fully
  carried out while its file is required and nowhere to be found, or never carried out while its
  file is where a revision has it. Also that the report asks for a file where it last belongs.
- On drawn histories, against a slow model: a draft's whole text, and the undos that are refused. On
  drawn folders with odd names: that the folder passes `check` with what `freeze` and `draft` print.
  These, and the report's model, are tried with and without names to ignore.
- By examples: the rest of the report, that a name can't forge a line of it, which line is blamed
  for an invalid document, and the command line and its exit codes. Checksums are compared with GNU
  `cksum`'s. Telling which file is the output is tried on a simulated disk and on a real one.
- On a simulated disk: that the survey finds everything, follows no link and tells documents by disk
  and inode. It's tried with failing calls, and with files that are rewritten, added, removed or
  swapped at each of its steps. Links, pipes and odd names are also tried on a real disk.

That the folder stayed still during the survey is checked on every run, from sizes and times of
change. That can miss a change within one tick of the disk's clock, or one by a program that has
the file mapped into memory. The documents are read before the survey, and one that's edited in
between is used as it was.
