# Notes

## Open questions about the spec
- **What is a card listing?** The spec gives no format. Here the program makes each listing itself,
  by reading the card, since a list of names and sizes can't tell one clip from another.
- **How is a take known to continue?** The spec names no camera. Pieces are joined where the camera
  left evidence and there's only one match. The editor joins the others by hand.
- **Does a copy on an unplugged drive count?** Here it doesn't, since that drive may have been lost
  or wiped. So two disks have to be connected at once to clear a card.
- **Must a card wait for the rest of its take?** Here it needn't, so that cards are freed early. Its
  piece is moved in beside the others when they arrive.

## Rules that must always hold
1. My card is cleared only when every file on it has verified copies on two different physical
   disks, and its verdict lists every file that hasn't.
2. A file never counts as copied because of its name. Only its contents count.
3. My cards are never changed.
4. All the pieces of a take end up in one folder, in order.
5. After a power cut I run the same command again, and it finishes the job. Half a file never passes
   for a copy.
6. Nothing that I have on a drive is overwritten or deleted.
7. A preview changes nothing.
