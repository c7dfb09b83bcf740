# Notes

## Open questions about the spec
- **What do the documents look like?** The spec gives no format. A manifest is what POSIX `cksum`
  prints, so a group can make and spot-check one without this program.
- **What passes?** Only a folder that is exactly the latest revision of an unbroken chain. One that
  matches an earlier revision fails, and so does one with an extra file.
- **May an amendment's lines build on each other?** No. The spec measures a replacement against "the
  previous revision", so every line is. Adding a file and replacing it takes two amendments.
- **Was an amendment carried out, if the folder would look the same either way?** That happens when
  one amendment undoes another. Such a step counts neither for nor against it, unless what it
  undoes was carried out fully. Then it counts as done, even if that was only presumed.
- **Was an amendment begun, if all that's left to see of it is outstanding?** If its other steps
  were superseded, the folder can't show. The report says "never carried out", with the tally. It
  could say "presumably" there too.
- **How would we know that the documents are complete?** We don't. If the last amendment is left
  off, or is cut short before a `withdraw` line, a folder that still has that file passes. So does
  an empty folder with an empty manifest. An end line, or an option that names the expected
  revision, would catch these.
- **May the documents be kept in the folder?** Yes. One that's named on the command line is left out
  of the comparison, and the report says so, unless some revision lists its path. A hard link to it
  is the same file, and is left out too. A copy or a symbolic link isn't.

## Rules that must always hold
1. The check passes only if the folder holds exactly the files of the latest revision, apart from
   documents that are left out, and the whole chain is valid.
2. The folder is said to match a revision only if it really does, and no match is overlooked.
3. An amendment that replaces, moves or withdraws something absent from the previous revision
   invalidates the chain from there on. Neither it nor a later one has any effect.
4. A withdrawn file that's still present fails the check, even if it's one of the documents.
5. A symbolic link never stands in for a required file, and none inside the folder is followed.
6. An amendment is never called fully carried out while some of its work is still to do. Moving its
   file later neither hides that work nor takes away the credit for it.
7. The check changes nothing, and gives no verdict on a folder that it couldn't read in full.

## Other rules that a user would notice
- Amendments go by the numbers in them, not by their file names or their order on the command line.
- A document with a line that can't be parsed, or an invalid manifest, gives exit code 2 and no
  report. Of two amendments with the same number, neither is applied.
- Anything in the folder that can't be read, or that's seen to change during the survey, gives exit
  code 2. The survey reads each file once, and the times of change are then looked at again.
- Folders themselves aren't evidence. An empty one is ignored, and one at a file's path means that
  the file is absent. Hidden files count, and so do hard links and other disks mounted below.
- A link, pipe, socket or device in the folder always fails the check. The folder itself may be
  named through a link.
- A file is explained only if a valid revision lists those contents at that path.
- A file that's missing or damaged counts against the amendment that supplied it and each one that
  moved it, since the folder can't show when it went wrong.
- The closest revision is the one with the fewest differing paths, and of several, the latest.
- Paths are compared byte for byte, apart from a leading `./`. Spaces at the end of a line are part
  of its path. CR LF line endings and a byte-order mark are accepted, so a name that ends in a
  carriage return has to be quoted.
- An amendment may be empty, or replace a file with the same contents.
