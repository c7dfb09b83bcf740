# Notes

## Rules that must always hold
1. The check passes only if the whole chain is valid, and the folder holds exactly the files of the
   latest revision, apart from those that are set aside. With `--latest N`, that revision is N.
2. A file is set aside only by being left out, as a document of the command, or by being ignored,
   for a name that's given to `--ignore`. Neither happens at a path that a valid revision lists, so
   a withdrawn file that's still at its path fails the check. At any path, a file with a withdrawn
   file's contents is ignored only if it's empty. The report names every file that was ignored.
3. The folder is said to match a revision only if it really does, and no match is overlooked.
4. An amendment that replaces, moves or withdraws something absent from the previous revision
   invalidates the chain from there on. Neither it nor a later one has any effect.
5. An amendment with a count is refused if it's cut short anywhere from that count to the line break
   of its last change.
6. A symbolic link never stands in for a required file, and none inside the folder is followed.
7. If anything in the folder can't be read, or is seen to change during the survey, there's no
   verdict, manifest or draft, and the exit code is 2. That goes for an ignored file too.
8. An amendment is never called fully carried out while some of its work is still to do, and is
   flatly called never carried out only if all of it is. Moving its file later neither hides that
   work nor takes away the credit for it.
9. The report never says to remove a path that a later valid amendment fills.
10. Whenever `freeze` or `draft` exits with 0, the same folder passes `check` with the printed
    document as the last of its chain, and the same `--ignore` options.
11. Without `--undo`, no draft that's printed has an undo.
12. No command writes anything but its standard output and error, and a refusal prints nothing on
    standard output.

## Other rules that a user would notice
Of the documents:
- Amendments go by the numbers in them, not by their file names or their order on the command line.
  Of two with the same number, neither is applied.
- A document with a line that can't be parsed, or an invalid manifest, gives exit code 2 and no
  report. Of several such lines, the first is blamed, whether or not it's a comment.
- A count is checked once all of the amendment's lines have been parsed. No line break is needed
  after a last comment, or after `with 0 changes`.
- An amendment above `--latest` is reported once every document has been parsed, and before the
  manifest's validity, the chain or the folder is looked at.
- A byte-order mark is accepted. A line break is LF or CR LF, and not CR alone.
- Paths are compared byte for byte, apart from a leading `./`. Spaces at the end of a line are part
  of its path.
- An amendment may be empty, or replace a file with the same contents. Each of its lines is measured
  against the previous revision, so adding a file and replacing it takes two amendments.

Of the folder:
- Folders themselves aren't evidence. An empty one makes no difference, and one at a file's path
  means that the file is absent. Hidden files count, and so do hard links and other disks mounted
  below.
- A link, pipe, socket or device in the folder always fails the check. The folder itself may be
  named through a link.
- A hard link to a document, or to the output of `freeze` or `draft`, is the same file. So it's left
  out too, and a draft is refused if some revision lists any of the output's paths. A copy or a
  symbolic link isn't left out, and nor is a named pipe, even as the output.
- `freeze` and `draft` tell where their output goes from /dev/stdout. On a system without it, they
  exit with 2, since they might list their own output.

Of what's printed:
- The closest revision is the one with the fewest differing paths, and of several, the latest.
- A file is explained only if a valid revision lists those contents at that path.
- A step that would look the same either way, as when one amendment undoes another, counts neither
  for nor against its amendment, unless what it undoes was carried out fully. Then it counts as
  done, even if that was only presumed.
- A file that's missing or damaged counts against the amendment that supplied it and each one that
  moved it, since the folder can't show when it went wrong.
- A refusal for undos has one line that names `--undo`, and then the undos in the draft's order. One
  for links, pipes, sockets or devices, or for ignored files, has a line for each, in `list`'s
  order.
