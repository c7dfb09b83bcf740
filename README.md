# evidence

Checks a folder of test evidence against a manifest and its chain of amendments. It says which
revision the folder really matches, which amendments were carried out fully, partly or never, and
which files no revision explains. It runs on Linux, and only reads.

    evidence check [--latest N] FOLDER MANIFEST [AMENDMENT...]
    evidence list [--revision N] MANIFEST [AMENDMENT...]

`check` exits with 0 if the chain is valid and the folder is exactly its latest revision, and with 1
if not. `list` needs no folder. It prints a revision's files as a manifest, or exits with 1 if the
chain breaks before that revision. Both exit with 2 if they can't give an answer.

`--latest N` says which revision is due. An unbroken chain that ends before N is then broken at the
next amendment, which is missing. If any amendment's number is above N, there's no report, and
`check` exits with 2.

To build it, run `stet build`, and put tmp/main on your PATH as `evidence`.

## An example

```sh
mkdir run
echo 'plan' > run/plan.txt
echo 'draft' > run/draft.txt
(cd run && find . -type f -exec cksum {} +) > manifest

echo 'better plan' > run/plan.txt
echo 'oops' > run/notes.txt
cat > amendment-1 <<END
amendment 1
replace $(cd run && cksum plan.txt)
withdraw draft.txt
END

evidence check run manifest amendment-1
```

```text
Revisions
  0: 2 differences
  1: 2 differences

Amendments
  1: carried out partly (1 done, 1 outstanding)
    still to remove: draft.txt

Differences from revision 1
  draft.txt: still present, though amendment 1 withdrew it
  notes.txt: not listed in any revision

Files that no revision explains
  notes.txt: checksum 3276391223 and size 5

FAIL: the folder matches no revision, and is closest to 1 (2 differences). The latest is 1.
```

## The documents

A manifest has a line for each file, as POSIX `cksum` prints it: `CHECKSUM SIZE PATH`. That checksum
catches accidents, but not a forgery. The manifest is revision 0, and amendment N makes revision N:

    amendment 2 with 4 changes
    # Blank lines and lines like this are skipped.
    add 930766865 9 logs/run 2.log
    replace 4294967295 0 plan.txt
    move logs/run.log -> logs/run 1.log
    withdraw draft.txt

The count is optional, and may be followed by `change` or `changes`. An amendment that gives one
must have exactly that many add, replace, move and withdraw lines, and a line break after the last.
If not, both commands refuse it, and exit with 2.

A path is relative to the folder and may have spaces. One that begins with a quote, or has a line
break, a carriage return or an arrow, goes in double quotes, inside which `\\`, `\"` and `\xHH` are
escapes. `cksum` doesn't quote such names, so edit their lines by hand.

An amendment's lines take effect together, so two files can swap places. The chain is invalid from
the first amendment that:

- is missing from the numbering, or is given twice
- replaces, moves or withdraws a file that's absent from the previous revision, or does so twice
- puts a file where one remains, or puts two at one path
- needs a name to be both a file and a folder

The folder is still compared with the revisions before that one.

## What can go unnoticed

- Without `--latest`, nothing shows that the last amendments were left off. A folder that still
  holds a file that they withdrew passes.
- Without a count, nothing shows that an amendment lost its last lines, or the end of its last path.
  The same folder passes. An amendment that's cut off at its number has lost its count too, and
  reads as one with no changes.
- A manifest has no count. If it loses its last lines, a folder that lacks those files passes, and
  an empty folder passes with an empty manifest.

## How an amendment is judged

Each path that it names is a step, so a move is two. A step is *done*, *outstanding*, *superseded*
(the path is as a later amendment has it) or *unclear* (the path would look the same either way).

If later amendments move a step's file, it's followed. The step is done if the file is at its new
path, unless an earlier revision had the same contents there. It's outstanding if the file is lost or
wrong there, and no later amendment accounts for that. The report names a step by its own path, and
adds where the last of those moves puts the file, if that's elsewhere, as in
`still to replace: a, later moved to d`. A file is followed until it's replaced or withdrawn.

An amendment was carried out fully if no step is outstanding, partly if some are and some are done,
and otherwise never. The report says "presumably" if no step is done or outstanding, and before
"never" unless every step is outstanding. If all of them are unclear, it presumes that just the
amendments up to the closest revision were carried out. It lists the outstanding steps, except
after a flat "never".

## What's proved

Of the documents:

- If one is accepted, each line that isn't blank, a comment or the header gives one change, in
  order, and nothing else does. What a line means is only tested.
- If an amendment with a count is accepted, it has just that many changes, and a line break follows
  each. Reading the count, and so that every cut is refused, is only tested.
- Each revision is the one before it, changed just as the amendment of its number says. None comes
  from or after an amendment that replaces, moves or withdraws something absent, takes a file twice
  or leaves two at one path. No amendment is dropped without breaking the chain.
- The chain breaks only at such an amendment, at a number that's really missing or repeated, or at a
  name that was found to be both a file and a folder. Finding those names is only tested.

Of the folder, given all that the survey found, and which of those files it took for documents:

- A file is left out exactly when it's a document, is a regular file, and is at a path that no valid
  revision lists.
- The verdict is a pass exactly when the chain is unbroken and the rest of the folder is the latest
  revision. So nothing passes with a withdrawn file, a missing one, a link or a pipe, even if that's
  one of the documents.
- If `check` gives a verdict, its code is 0 for a pass and 1 otherwise.
- With `--latest N`, a pass needs an unbroken chain that ends at revision N. Reading the option, and
  what's reported if the chain ends elsewhere, are only tested.

Of the findings that go into the report, about the files that aren't left out:

- A revision has no differences exactly when the folder has its files and nothing else.
- Each path that differs from the last valid revision has a finding, and no other does. An outdated
  file is as the revision that's named has it. A file that's still present was taken away by the
  amendment that's named, and never put back. One that's "not listed" is in no valid revision.
- A file is unexplained exactly when no valid revision lists those contents at that path.
- An amendment is judged fully carried out only if nothing is left to do for any of its steps. Each
  path that it names is as that revision or a later one has it, or its file is where later moves
  took it. A file that they took away is accounted for at its new path, in the same way.
- If nothing is left to do, it's judged fully carried out, unless it comes after the closest
  revision and all its steps are unclear.
- It's judged never carried out, and not just presumably, exactly when it has steps and all of them
  are left to do.
- The path that a step's file is "later moved to" is where the last of those moves puts it. That
  each single move is recorded with the right path is only tested, here and above.

The program never changes a file.

## What's only tested

- On drawn documents, with odd names in every spelling: that they're accepted and each line is read
  as it was meant, that a line with a mistake at its start is refused, that an amendment with a
  count is refused if it's cut at any byte from there to its last line break, and that what `list`
  prints reads back as the same files.
- Against slow models: which names are both a file and a folder, and the report's whole text, apart
  from why a chain is broken and what's left out. That covers the counts of differences, partly or
  never, moved or withdrawn, and that the words agree with the findings and the verdict.
- On drawn amendments that are acted out with some lines forgotten: that one isn't called fully
  carried out while its file is required and nowhere to be found, or never carried out while its
  file is where a revision has it. Also that the report asks for a file where it last belongs.
- By examples: the rest of the report, that a name can't forge a line of it, which line is blamed
  for an invalid document, and the command line and its exit codes. Checksums are compared with GNU
  `cksum`'s.
- On a simulated disk: that the survey finds everything, follows no link and tells documents by disk
  and inode. It's tried with failing calls, and with files that are rewritten, added, removed or
  swapped at each of its steps. Links, pipes and odd names are also tried on a real disk.

That the folder stayed still during the survey is checked on every run, from sizes and times of
change. That can miss a change within one tick of the disk's clock, or one by a program that has
the file mapped into memory. The documents are read before the survey, and one that's edited in
between is used as it was.
