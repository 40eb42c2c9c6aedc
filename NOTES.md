# Notes

## Open questions
None.

## Rules that must always hold
1. Wherever the disk is ejected, the letter that I was saving comes back entirely old or entirely
   new.
2. Every save that finished reads back as I wrote it, under any new name that I give it, until I replace,
   delete or discard it. No mount, ejection or call about another name touches it.
3. After a mount, the two tables agree, and each cluster is free or belongs to exactly one letter,
   discarded or not, so no space is lost for good.
4. I'm told about every cross-linked letter, and I'm never handed a damaged text as if it were whole.
   If a mount has to give up a letter, the next mount to finish tells me that something was lost.
5. Mounting takes time in proportion to the disk's size, however tangled the disk is, and even with the
   whole directory wiped.
6. If only a letter's entry goes bad, I can still salvage every byte of its text, wherever the mount is
   ejected.
7. A rescue never changes another letter's name or text, and I'm never handed a rescued text as if it
   were whole.
8. Wherever a discard, revise or restore is ejected, the letter comes back entirely old or entirely new,
   and the text that it had is still the letter or is in the wastebasket.
9. A discarded letter keeps its text until I restore, purge or displace it, or format the disk. Only a
   discard or a revise displaces one.
10. Once a call has finished, a discarded letter stays discarded if the letter of its name goes bad.
11. Wherever a rename is ejected, the letter comes back under exactly one of the two names, with the text
    that it had.
12. A rename that fails with anything but `:ejected` writes nothing.
13. Wherever a revise that fits in the free clusters is ejected, I get back both the letter and its draft as
    they were, or else the finished revise. Repeating it then leaves just what one finished revise would.
14. A draft that reads is never displaced by a letter that doesn't.
15. A disk is never called `:unformatted` unless its first and last sectors are blank.

## Other rules
- Names are compared byte for byte, so case and spaces matter. Any UTF-8 is allowed.
- An empty letter takes a directory slot and no cluster, so only letters without clusters can fill the
  directory before the disk.
- A cross-linked letter that lost nothing is reported, and still reads.
- With no sound table, a mount takes each sector from whichever table has it sound. With two that are
  sound but differ, it trusts the first.
- A mount doesn't check texts for decay.
- A slot is *bad* if it's unreadable, or a lower slot has its name and both or neither are discarded.
  Nothing in its entry is trusted. If the trusted links give it any cluster, the mount keeps its chain as
  a *rescued* letter in that slot, so a full disk or directory is no obstacle. That's an ordinary letter,
  even if the slot held a discarded one.
- The chain starts at the slot's lowest cluster that none of the slot's clusters leads to or, if there's
  none, at its lowest. A cluster that leads to itself counts as led to. The chain stops before a cluster
  that isn't the slot's or was already passed, and the slot's other clusters are reclaimed.
- A rescued letter has the first unused name of `rescued-N`, `rescued-N-2`, `rescued-N-3` and so on, where
  N is its slot. Those names aren't reserved, and a discarded letter's name counts as unused. Its size is
  all of its clusters.
- It's marked `:lost_entry`, or `:cross_linked` if the links from its start meet another letter's, then or
  later. If its chain later breaks, it keeps its mark. Whatever the mark, `read` fails with `:damaged`.
- A mount that's ejected and tried again rescues the same letters, with the same names, bytes and marks.
- A bad slot with no cluster is cleared. `lost_entries` counts just those, so it includes unreadable ones
  that may have been vacant. After an ejected mount it may be too low, but not 0 if a slot was cleared.
- A mount writes nothing to a healthy disk.
- An interrupted format leaves the old letters, an unformatted disk or an empty one. It only leaves
  `:bad_label` if a label's sector was already neither right nor blank.
- Deleting, purging and formatting free clusters without wiping them, so old text stays in the disk's image.
- A save takes the clusters that were freed last, and a new letter the slot that was vacated last. After
  a mount, the lowest go first. This decides how many writes a save makes, and so where `eject_after`
  falls in it.
- A discard purges the draft before it writes anything else, and so does a revise that needs the draft's
  clusters. A damaged draft makes room only for the clusters that it still has. Any other revise gives
  its text the draft's slot, and frees the draft's clusters last.
- A revise of a name that only the wastebasket has displaces nothing, so it can't use that letter's room.
- Only `save`, `revise` and a rename's new name give `:bad_name`. Anywhere else, such a name is `:not_found`.
- A discarded letter's damage shows in `wastebasket()`, and in no mount's report until it's restored.
- The mount after an ejected revise or restore finishes or undoes it, and doesn't report that. If the
  incoming letter's entry goes bad before that mount, the call may be undone, and its text is rescued. If
  that's a revise's text and the slot still has the draft's chain too, either may be the one that's kept.
- A rename writes the entry of any discarded letter, and then the letter's own, each in the slot that it
  had. A mount doesn't finish or undo one that was ejected between the two.
