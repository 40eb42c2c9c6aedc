# Notes

## Open questions
- **Is a cross-linked letter that lost nothing "damaged"?** The spec wants cross-linked letters
  reported, and every completed save read back. So both letters of a cross-link are reported as
  damaged, and one whose text is still whole can still be read.
- **What if neither table is sound?** The spec doesn't say. Refusing to mount would lock away every
  letter, so the mount takes each sector from whichever table has it sound.
- **What if both tables are sound but differ?** The first is trusted, which is right after any
  ejection. But if a sector of it has gone back to an older version, the mount cuts and reports letters
  that the second table has whole, and then overwrites that table. It could instead sweep by both, and
  trust the one that keeps more.
- **Should a letter be given up when just its entry is bad?** One decayed byte in an entry frees the
  letter's clusters, though its text is intact. Of two entries with one name, the one in the lower slot
  is kept, even if only the other is whole. Each link names its owner, so a mount could instead keep
  such a letter under a made-up name.
- **Does the count of lost entries have to be exact after an ejected mount?** The next mount always
  reports a loss, but may count 1 where 8 letters went. An exact count needs a record on the disk.
- **Should a mount report a letter whose text has decayed?** It doesn't, so `list` shows no damage
  and `read` then fails. Checking would make every mount read every text.

## Rules that must always hold
1. Wherever the disk is ejected, the letter that I was saving comes back entirely old or entirely
   new.
2. Every save that finished reads back as I wrote it, until I replace or delete it. No other save,
   delete, mount or ejection touches it.
3. After a mount, the two tables agree, and each cluster is free or belongs to exactly one letter,
   so no space is lost for good.
4. I'm told about every cross-linked letter, and I'm never handed a damaged text as if it were whole.
   If a mount has to give up a letter, the next mount to finish tells me that something was lost.
5. Mounting takes time in proportion to the disk's size, however tangled the disk is.

## Other rules
- Names are compared byte for byte, so case and spaces matter. Any UTF-8 is allowed.
- An empty letter takes a directory slot and no cluster, so only letters without clusters can fill the
  directory before the disk.
- An entry that repeats a name counts as a lost entry.
- `lost_entries` counts slots, so it includes unreadable ones that may have been vacant. Only the mount
  that clears a slot counts it, but an ejected mount always leaves at least one for the next.
- A mount writes nothing to a healthy disk, or to one that has no label. Either label is enough.
- An interrupted format leaves the old letters, an unformatted disk or an empty one.
- Deleting and formatting free clusters without wiping them, so old text stays in the disk's image.
- A save takes the clusters that were freed last, and a new letter the slot that was vacated last. After
  a mount, the lowest go first. This decides how many writes a save makes, and so where `eject_after`
  falls in it.
