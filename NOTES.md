# Notes

## Open questions
None.

## Rules that must always hold
1. Wherever the disk is ejected, the letter that I was saving comes back entirely old or entirely
   new.
2. Every save that finished reads back as I wrote it, until I replace or delete it. No other save,
   delete, mount or ejection touches it.
3. After a mount, the two tables agree, and each cluster is free or belongs to exactly one letter,
   so no space is lost for good.
4. I'm told about every cross-linked letter, and I'm never handed a damaged text as if it were whole.
   If a mount has to give up a letter, the next mount to finish tells me that something was lost.
5. Mounting takes time in proportion to the disk's size, however tangled the disk is, and even with the
   whole directory wiped.
6. If only a letter's entry goes bad, I can still salvage every byte of its text, wherever the mount is
   ejected.
7. A rescue never changes another letter's name or text, and I'm never handed a rescued text as if it
   were whole.

## Other rules
- Names are compared byte for byte, so case and spaces matter. Any UTF-8 is allowed.
- An empty letter takes a directory slot and no cluster, so only letters without clusters can fill the
  directory before the disk.
- A cross-linked letter that lost nothing is reported, and still reads.
- With no sound table, a mount takes each sector from whichever table has it sound. With two that are
  sound but differ, it trusts the first.
- A mount doesn't check texts for decay.
- A slot is *bad* if it's unreadable or repeats a lower slot's name. Nothing in its entry is trusted. If
  the trusted links give it any cluster, the mount keeps its chain as a *rescued* letter in that slot, so
  a full disk or directory is no obstacle.
- The chain starts at the slot's lowest cluster that none of the slot's clusters leads to or, if there's
  none, at its lowest. A cluster that leads to itself counts as led to. The chain stops before a cluster
  that isn't the slot's or was already passed, and the slot's other clusters are reclaimed.
- A rescued letter has the first unused name of `rescued-N`, `rescued-N-2`, `rescued-N-3` and so on, where
  N is its slot. Those names aren't reserved. Its size is all of its clusters.
- It's marked `:lost_entry`, or `:cross_linked` if the links from its start meet another letter's, then or
  later. If its chain later breaks, it keeps its mark. Whatever the mark, `read` fails with `:damaged`.
- A mount that's ejected and tried again rescues the same letters, with the same names, bytes and marks.
- A bad slot with no cluster is cleared. `lost_entries` counts just those, so it includes unreadable ones
  that may have been vacant. After an ejected mount it may be too low, but not 0 if a slot was cleared.
- A mount writes nothing to a healthy disk, or to one that has no label. Either label is enough.
- An interrupted format leaves the old letters, an unformatted disk or an empty one.
- Deleting and formatting free clusters without wiping them, so old text stays in the disk's image.
- A save takes the clusters that were freed last, and a new letter the slot that was vacated last. After
  a mount, the lowest go first. This decides how many writes a save makes, and so where `eject_after`
  falls in it.
