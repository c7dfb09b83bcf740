# Notes

## Open questions about the spec
- **What do the documents look like?** The spec gives no format. A manifest is what POSIX `cksum`
  prints, so a group can make and spot-check one without this program.
- **What passes?** Only a folder that is exactly the latest revision of an unbroken chain. One that
  matches an earlier revision fails, and so does one with an extra file.
- **May an amendment's lines build on each other?** No. The spec measures a replacement against "the
  previous revision", so every line is. Adding a file and replacing it takes two amendments.
- **Was an amendment carried out, if the folder would look the same either way?** That happens when
  one amendment undoes another. Such a step counts neither for nor against it, unless what it
  undoes was carried out fully. Then it counts as done.
- **May the documents be kept in the folder?** Yes. One that's named on the command line is left out
  of the comparison, and the report says so, unless some revision lists its path.

## Rules that must always hold
1. The check passes only if the folder holds exactly the files of the latest revision, and the whole
   chain is valid.
2. The folder is said to match a revision only if it really does, and no match is overlooked.
3. An amendment that replaces, moves or withdraws something absent from the previous revision
   invalidates the chain from there on. Neither it nor a later one has any effect.
4. A withdrawn file that's still present fails the check.
5. A symbolic link never stands in for a required file, and none inside the folder is followed.
6. An amendment is never called fully carried out while some of its work is still to do.
7. The check changes nothing, and gives no verdict on a folder that it couldn't read in full.
