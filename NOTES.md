# Notes

## Open questions
- **Is a cross-linked letter that lost nothing "damaged"?** The spec wants cross-linked letters
  reported, and every completed save read back. So both letters of a cross-link are reported as
  damaged, and one whose text is still whole can still be read.
- **What if neither table is sound?** The spec doesn't say. Refusing to mount would lock away every
  letter, so the mount takes each sector from whichever table has it sound.

## Rules that must always hold
1. Wherever the disk is ejected, the letter that I was saving comes back entirely old or entirely
   new.
2. Every save that finished reads back as I wrote it, until I replace or delete it. No other save,
   delete, mount or ejection touches it.
3. After a mount, the two tables agree, and each cluster is free or belongs to exactly one letter,
   so no space is lost for good.
4. I'm told about every cross-linked letter, and I'm never handed a damaged text as if it were whole.
   If a mount has to give up a letter, the next mount to finish tells me that something was lost.
5. Mounting takes time in proportion to the disk's size, however tangled the disk is.

## Other rules
- Names are compared byte for byte, so case and spaces matter. Any UTF-8 is allowed.
- An empty letter takes a directory slot and no cluster, so only letters without clusters can fill the
  directory before the disk.
- When both tables are sound but differ, the first is trusted.
- Of two entries with one name, the one in the lower slot is kept. The other counts as a lost entry.
- `lost_entries` counts slots, so it includes unreadable ones that may have been vacant. Only the mount
  that clears a slot counts it, but an ejected mount always leaves at least one for the next.
- A mount writes nothing to a healthy disk, or to one that has no label. Either label is enough.
- An interrupted format leaves the old letters, an unformatted disk or an empty one.
- Deleting and formatting free clusters without wiping them, so old text stays in the disk's image.
- A save takes the clusters that were freed last, and a new letter the slot that was vacated last. After
  a mount, the lowest go first. This decides how many writes a save makes, and so where `eject_after`
  falls in it.
