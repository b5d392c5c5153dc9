# Notes

## Open questions about the spec
- **Should `register` refuse an empty folder that's inside an unknown card?** Here it looks for
  visible names only at the folder's own top, as the owner asked. So an empty FOLDER02 on an
  unscanned Zoom card gets a label if it's given as the drive. The alternative is to need
  `--not-a-card` for any folder that isn't the top of a volume.
- **Should the C code stay in its sandbox?** Here it does, so the system sees to it that it changes
  no file and opens only what was given. But then a home folder used as a drive gets the warning, a
  Linux without Landlock needs a setting, and on Windows an unlocked NTFS card's access list would
  change, despite rule 3. The alternative is to trust it, which ends those three and that guarantee.

## Rules that must always hold
1. My card is cleared only when every file on it has verified copies on two different physical
   disks, and its verdict lists every file that hasn't.
2. A file never counts as copied because of its name. Only its contents count.
3. My cards are never changed.
4. All the pieces of a take end up in one folder, in order.
5. After a power cut I run the same command again, and it finishes the job. Half a file never passes
   for a copy.
6. Nothing that I have on a drive is overwritten or deleted.
7. A preview changes nothing.
8. A card with footage on it is never labeled unless I say that it's not a card.
9. "Verified" means that the bytes came back from that drive in that run, or I'm warned. A verdict's
   reading of the card comes from the card likewise.
10. None of my files is opened unless it's on a card or drive that I gave, or in the project. Above
    those, the program only looks at names and sizes.

## Other rules
- A card is the top of a volume. A plain folder will do if it's on the same file system as the
  project or a drive, and isn't inside one that looks like a card. Any other takes `--whole-card`.
- A card is accepted whether or not it's locked.
- A listing is made only by reading its card.
- A copy on an unplugged drive doesn't count, so two disks have to be connected at once to clear a
  card.
- A card doesn't wait for the rest of its take. Its piece is moved in beside the others when
  they arrive. Until then, if it's joined to another piece, `copy` clears the card but exits with 1.
- Hidden and empty files count like any others. Empty folders aren't copied, and nor are files' times.
- A card with no files, or with a link or anything unreadable on it, is never cleared. `scan` lists
  part of a card only with `--salvage`.
- A listing never changes. A card that's scanned again with the same contents keeps its first name.
- `plan` and `copy` pick a card's listing by its files' names, sizes, times and first 64 KiB. Only a
  verdict reads all of it.
- `scan` and `plan` may read from the computer's memory, and don't warn of it.
- In `copy` and `verdict`, a file that fails to come from its drive is unreadable. So is one on an
  unsupported file system that's mounted inside a card, unless that run has given its warning.
- Names of cards, volumes and disks are compared without case or spaces at their ends.
- A copy that the editor made counts wherever it is on a volume, and is never moved unless it's in
  `cardclear/takes` or `cardclear/set-aside`. Folders that start with `.`, `$`, `#` or `@`, such as
  the trash, aren't searched, and nor are other mounts.
- `copy` replaces a wrong file in a clip's place, even if the editor's own copy is on that volume.
- A clip that's on several cards is kept once, under the first. Each card keeps its own sidecars.
  Clips that are alike on that first card are each kept under their own names.
- An empty file can't be joined to a take.
- A take is never divided between volumes. It goes only where all of its known pieces fit.
- A card that won't fit on two disks goes after those that will, and gets what room is left. Room is
  shared out largest take first, which may miss a very tight fit.
- Pieces are joined without asking only if the camera left evidence, there's just one match, and
  their files' times are within six hours. A Canon's must also be in a folder that's named for their
  clip, or at the top of the card.
- An interrupted file resumes from its last whole 256 MiB. The finished copies are read again first.
- A power cut during a move can leave a piece under its old name as well as its new one.
- A folder is taken for part of a card if one above it has a camera's folders, a BRAW clip, clips
  and at most one other name, or all of a listed card's files. The home folder and those above it
  never are.
- `register` also needs `--not-a-card` for an unlabeled folder that's part of a card, or has a
  listed card's names at its top, even if it's empty or they're hidden.
- `register` refuses to change both the name and the disk of a labeled folder, which may be a clone.
- A clone is told from its original only when it's registered, or both are connected.
- Two drives with one label are refused, and so is one whose `cardclear` folder is another mount.
- Records aren't saved in a card or part of one, unless that folder is a registered volume.
- Only one `copy` can use a volume at a time. A second is refused.
