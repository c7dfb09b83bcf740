# Reviews

## 2027-01-07, of 06222c4
**No bug found.** The cases below could hurt a user, but each follows a ticket or a stated choice.

### For the owner to decide
All were seen on the built program. The likeliest harm is first.

1. **A draft can cover up forgotten work without `--undo`.** None of these lines is an undo as the
   ticket defines it, so `draft` prints it and exits with 0. Should they need the option?
   - The manifest has two empty files, `result` and `errors`. Amendment 1 replaces `result`, which
     is forgotten, and 2 moves it to `final`. `check` says that 1 was never carried out. The draft
     is `replace 4294967295 0 final`, since `errors` still has those contents. With it the folder
     passes, and 1 is "presumably carried out fully".
   - Amendment 1 moves `plan.txt -> old-plan.txt` and adds a new `plan.txt`, which is forgotten. The
     draft is `withdraw plan.txt`. With it the folder passes, and 1 is "carried out fully".
   - Amendment 1 adds an empty `errors.log`, which is forgotten, and there's a stray empty `lock`.
     The draft is `move errors.log -> lock`.
   - Amendment 1 withdraws `plan.txt`, but it stays and is edited. The draft adds it again.
2. **`--ignore` doesn't help a folder whose `.DS_Store` was already recorded** (the open question in
   NOTES.md). The manifest lists `logs/.DS_Store`, and a desktop rewrites it. With
   `--ignore .DS_Store`, `check` fails and `draft` replaces it. After an amendment withdraws it,
   `check` still fails and `draft` adds it again. The ticket says that such a file is no difference
   and gets no line, but SPEC.md says that a withdrawn file fails. Which wins?
3. **A withdrawn file passes under `--ignore` once its path changes.** The manifest lists
   `logs/1.log` and `logs/Thumbs.db`, amendment 1 withdraws the latter, and it stays. Rename `logs`
   to `bench`. With `--ignore Thumbs.db`, `draft` just moves the log, and `check` then passes, calls
   1 "carried out fully" and lists `bench/Thumbs.db` under `Ignored`. Without the option, the draft
   is refused as an undo. So rule 4 in NOTES.md holds only at the file's listed path. Should an
   ignored file with a withdrawn file's contents fail?
4. **A manifest that's cut short goes unnoticed.** Drop its last line and that file, and
   `check --latest 0` passes. A refused `freeze run > manifest` leaves an empty manifest, with which
   an empty folder passes. Should a manifest have a count?
5. **`freeze run > run/plan.txt` exits with 0,** after the shell has emptied that evidence, and the
   folder passes with `plan.txt` as its manifest. The program can't prevent the loss.
6. **`freeze run | tee run/manifest` can exit with 0 and list its own output,** so that the check
   fails, despite rule 11. It did whenever the file was there already.
7. **A forgotten NAME swallows the next option.** `check --ignore --latest=1 run manifest` passes
   with no amendment 1. With `--latest 1`, it exits with 2.
8. **An ignored file can still cost the verdict.** Rewriting `.DS_Store` during
   `check --ignore .DS_Store` gives exit code 2, so browsing the folder can spoil a long check.

### What was tried
- The 24 given cases, and odd arguments: empty, repeated, huge, and beginning with a dash.
- 109,000 odd names, with every Unicode character and bytes that aren't UTF-8, through `freeze`,
  `list`, `draft` and `check`, and 3,000 of them through `--ignore`. Checksums of some 320 sizes
  against `cksum`.
- Over 70,000 random chains, with the folder at one revision or with lines forgotten. Verdicts were
  compared with a separate model, and judgments and drafts with what had really been done.
- Documents that were cut short, doubled, in UTF-16, reached through a link or piped from the
  program itself. One evidence folder inside another. A closed standard output.
- Files that were rewritten, replaced, moved, added, cut or swapped for a link during the survey,
  and the folder replaced: all gave exit code 2. If a link to the folder is pointed elsewhere
  meanwhile, the verdict is on the folder that it first led to.
- 200,000 files with 10,000 amendments kept among them, and a tree 3,000 deep with 256 descriptors.
  Each command took under 3 s.
- Not tried: files that can't be read, since the review ran as root, and network or FAT disks.

## 2027-01-07, of c5c80bd
A second review, of the same code. **No bug found.**

### For the owner to decide
All were seen on the built program, and follow a ticket or a stated choice. The likeliest harm is
first, and the numbers go on from those above.

9. **Files that end in their own CRC can't be told apart.** All files of one size that end in their
   big-endian CRC-32/MPEG-2 have the same `cksum`, as padded firmware images may. So it is with
   CRC-32/BZIP2, but not with zlib's CRC. Freeze a folder after `printf 'v1\104\046\152\205' > fw`,
   and then `printf 'v2\111\145\114\134' > fw`. Both are `1685945099 6`, so `check` passes. With
   4 KiB images, `draft` printed `with 0 changes` for the wrong build, and a forgotten replacement
   passed as "presumably carried out fully". Nobody forged anything, yet README.md says that the
   checksum "catches accidents". Is such evidence kept, and should it have a warning or another sum?
10. **The report can say to remove a file that's required.** Amendment 1 moves
    `run.log -> run1.log`, and 2 adds a new `run.log`. Both are carried out, and the new log then
    gains a line. The report says `still to remove: run.log` under 1, and has no step under 2 that
    puts it back. Whoever obeys deletes the only copy. Only the differences show that it's required,
    as "altered". Should that line say that a later amendment fills the path?
11. **A flat "never carried out" can be untrue.** Amendments 1 and 2 each replace `plan`, or 1
    withdraws it and 2 adds it anew. Both are carried out, and `plan` is then damaged. Both are
    flatly "never carried out", though the manifest's contents are nowhere. NOTES.md blames only the
    amendments that supplied or moved a damaged file, and 1 did neither. Should it say "presumably"
    where a path has contents that no revision explains?
12. **Some clutter blocks a check for good,** since reviewers mustn't delete it. An unreadable
    `.DS_Store` gives exit code 2 despite `--ignore`, and so does an unreadable `lost+found` at the
    top of a disk. A Mac's `._plan.txt` and its like each need an `--ignore` of their own.
13. **A draft of the wrong folder exits with 0.** Against a manifest alone, an empty folder, such as
    a disk that isn't mounted, gets a draft that withdraws everything.
14. **A stray carriage return can hide a change.** In `amendment 1\n# why\rwithdraw a\r`, the
    withdrawal is part of the comment, so the folder passes with `a`. A count catches it.
15. **Two spellings of a name look the same.** If `café` is respelled with a combining accent, as a
    Mac may do, the report has both `café: missing` and `café: not listed in any revision`, and the
    draft is `move café -> café`.

A file that was rewritten through a memory map during the survey passed, and so did a folder whose
amendment was edited meanwhile. An earlier ticket accepts both.

### What was tried
- Files and folders that can't be read or searched, as root without its right to override modes.
- 4,240 runs with one failing system call, such as EIO, ESTALE, ENOENT or EINTR, and with no
  `openat2`. Each gave the same answer as before, or exit code 2 and no output.
- A pipe, a reader and a stopped process that each waited 130 s, a read that took 70 s, a file under
  a lease or a lock, file times at both ends of their range, and four checks at once.
- The folder, the documents and the output by 2,352 odd names and links, and through `..`, /dev/fd,
  a terminal and deleted files. A folder that's named as `/dev/fd/7` is refused, with exit code 2.
- 2,500 histories made by `freeze` and five drafts kept in the folder, with files and folders that
  trade names. Those without `--ignore` were then put back to each revision, and judged rightly.
- Amendments of 300,000 changes in one flat folder, 40,000 amendments, 20,000 names to ignore, and a
  1 GiB file given as the manifest. Each took under 6 s. A 30 GiB file agrees with `cksum`.
- Not tried: real network or FAT disks, whose inode numbers may not stay the same.
