# Notes

## Rules that must always hold
1. Wherever the disk is ejected, the letter that I was saving comes back entirely old or entirely
   new.
2. Every save that finished reads back as I wrote it, under any new name that I give it, until I replace,
   delete or discard it. No mount, ejection or call about another name touches it.
3. After a mount, the two tables agree, and each cluster is free or belongs to exactly one letter,
   discarded or not, so no space is lost for good.
4. I'm never handed a damaged or rescued text as if it were whole. I'm told about every cross-linked
   letter, and if a mount has to give up a letter, the next mount to finish tells me that something was
   lost. A discarded letter's damage or loss shows only in the wastebasket, and not in a mount's report.
5. Mounting takes time in proportion to the disk's size, however tangled the disk is, and even with the
   whole directory wiped.
6. If only a letter's entry goes bad, and the disk had been mounted since any ejected call, I can still
   salvage every byte of its text, wherever the mount that rescues it is ejected. No rescue ever changes
   another letter's name or text.
7. Wherever a discard, revise or restore is ejected, the letter comes back entirely old or entirely new,
   and the text that it had is still the letter or is in the wastebasket. If it's a revise that fits in
   the free clusters, I get back both the letter and its draft as they were, or else the finished revise,
   and repeating it then leaves just what one finished revise would.
8. A discarded letter keeps its text until I restore, purge or displace it, or format the disk. Only a
   discard or a revise displaces one, and a draft that reads is never displaced by a letter that doesn't.
9. Once a call has finished, a discarded letter stays discarded if the letter of its name goes bad.
10. Wherever a rename is ejected, the letter comes back under exactly one of the two names, with the text
    that it had.
11. A rename that fails with anything but `:ejected` writes nothing.
12. A disk is never called `:unformatted` unless its first and last sectors are blank.

## Other rules
- Names are compared byte for byte, so case and spaces matter. Any UTF-8 is allowed.
- Only `save`, `revise` and a rename's new name give `:bad_name`. Anywhere else, such a name is `:not_found`.
- An empty letter takes a directory slot and no cluster, so only letters without clusters can fill the
  directory before the disk.
- Deleting, purging and formatting free clusters without wiping them, so old text stays in the disk's image.
- A save takes the clusters that were freed last, and a new letter the slot that was vacated last. After
  a mount, the lowest go first. This decides how many writes a save makes, and so where `eject_after`
  falls in it.
- A discard purges the draft before it writes anything else, and so does a revise that needs the draft's
  clusters. A damaged draft makes room only for the clusters that it still has.
- A mount doesn't report that it finished or undid an ejected revise or restore. If the incoming letter's
  entry goes bad before that mount, the call may be undone, and its text is rescued.
- With no sound table, a mount takes each sector from whichever table has it sound.
- A cross-linked letter that lost nothing still reads.
- A rescue trusts nothing in the slot's entry, and goes by the trusted table's links. The rescued letter
  has that same slot, so a full disk or directory is no obstacle.
- A rescued chain starts at the slot's lowest cluster that none of the slot's clusters leads to or, if
  there's none, at its lowest. A cluster that leads to itself counts as led to. The chain stops before a
  cluster that isn't the slot's or was already passed, and the slot's other clusters are reclaimed.
- Names such as `rescued-1` aren't reserved, and a rescue may take one that a discarded letter has.
- `lost_entries` includes unreadable slots that may have been vacant.
