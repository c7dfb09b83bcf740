# Notes

## Open questions about the spec
None.

## Rules that must always hold
1. The check passes only if the folder holds exactly the files of the latest revision, apart from
   documents that are left out and files that are ignored, and the whole chain is valid. Neither
   kind is ever at a path that a valid revision lists.
2. The folder is said to match a revision only if it really does, and no match is overlooked.
3. An amendment that replaces, moves or withdraws something absent from the previous revision
   invalidates the chain from there on. Neither it nor a later one has any effect.
4. A withdrawn file that's still at its path fails the check, even if it's one of the documents or
   has a name that's given to `--ignore`. Rules 1 and 17 cover it at any other path.
5. A symbolic link never stands in for a required file, and none inside the folder is followed.
6. An amendment is never called fully carried out while some of its work is still to do. Moving its
   file later neither hides that work nor takes away the credit for it.
7. The check changes nothing, and gives no verdict on a folder that it couldn't read in full.
8. With `--latest N`, a folder passes only if it's exactly revision N of a valid chain that ends
   there.
9. An amendment with a count is refused if it's cut short anywhere from that count to the line break
   of its last change.
10. An amendment is flatly called never carried out only if every one of its steps is outstanding.
11. Whenever `freeze` or `draft` exits with 0, the same folder passes `check` with the printed
    document as the last of its chain, and the same `--ignore` options.
12. Without `--undo`, no draft that's printed has an undo.
13. Neither `freeze` nor `draft` writes anything but its standard output and error, and a refusal
    prints nothing on standard output.
14. The report names every file that the check ignored.
15. Without `--ignore`, no file is ignored.
16. The report never says to remove a path that a later valid amendment fills.
17. No file that's ignored has the contents of a withdrawn file, unless it's empty.

## Other rules that a user would notice
- Each line of an amendment is measured against the previous revision, so adding a file and
  replacing it takes two amendments.
- A step that would look the same either way, as when one amendment undoes another, counts neither
  for nor against its amendment, unless what it undoes was carried out fully. Then it counts as
  done, even if that was only presumed.
- The documents may be kept in the folder. One that's named on the command line is left out of the
  comparison, and the report says so, unless some revision lists its path. A hard link to it is the
  same file, and is left out too. A copy or a symbolic link isn't.
- Amendments go by the numbers in them, not by their file names or their order on the command line.
- A document with a line that can't be parsed, or an invalid manifest, gives exit code 2 and no
  report. Of two amendments with the same number, neither is applied.
- Of several lines that can't be parsed, the first is blamed, whether or not it's a comment.
- An amendment above `--latest` is reported once every document has been parsed, and before the
  manifest's validity, the chain or the folder is looked at.
- A count is checked once all of the amendment's lines have been parsed. A line break is LF or
  CR LF, and not CR alone. None is needed after a last comment, or after `with 0 changes`.
- Anything in the folder that can't be read, or that's seen to change during the survey, gives exit
  code 2. The survey reads each file once, and the times of change are then looked at again.
- Folders themselves aren't evidence. An empty one is ignored, and one at a file's path means that
  the file is absent. Hidden files count, and so do hard links and other disks mounted below.
- A link, pipe, socket or device in the folder always fails the check. The folder itself may be
  named through a link.
- A file is explained only if a valid revision lists those contents at that path.
- A file that's missing or damaged counts against the amendment that supplied it and each one that
  moved it, since the folder can't show when it went wrong.
- The closest revision is the one with the fewest differing paths, and of several, the latest.
- Paths are compared byte for byte, apart from a leading `./`. Spaces at the end of a line are part
  of its path. CR LF line endings and a byte-order mark are accepted, so a name that ends in a
  carriage return has to be quoted.
- An amendment may be empty, or replace a file with the same contents.
- A hard link to the file that standard output goes to is left out too, and a draft is refused if
  some revision lists any of that file's paths. A named pipe isn't left out, even as the output.
- `freeze` and `draft` tell where their output goes from /dev/stdout. On a system without it, they
  exit with 2, since they might list their own output (rule 11).
- A draft is refused if standard output is one of the documents that it was given, wherever that's
  kept, since the chain would be spoiled (rule 11). That ranks with output at a listed path.
- A refusal for undos has one line that names `--undo`, and then the undos in the draft's order. One
  for links, pipes, sockets or devices, or for ignored files, has a line for each, in `list`'s
  order.
- An ignored file is surveyed like any other, so one that can't be read, or is seen to change, gives
  exit code 2 (rule 7).
