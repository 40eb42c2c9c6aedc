# Reviews
The owner has decided all sixteen cases below. Cases 2, 6, 10, 11, 12 and 14 led to changes, and README.md
says what happens now. The others stay as they're described.

## 2027-01-07, after `rename`
**I found no bug.** All of this went through a program that imports the package:
- 286,000 random calls against a model of my own, on disks of 7 to 600 sectors, often full. 17,000 were
  ejected, as were many of the mounts after them, some with a copy of each table sector decayed. Names
  had NULs, emoji, 46 and 47 bytes, and the forms that a rescue makes up. Lists stayed in order.
- 1,669 disks with flipped bits, wiped sectors, forged links and repeated or leaving entries. Each mount
  was ejected at every write, and came to the same bytes and marks. All the room could be had back.
- A disk's image saved as a letter, and images cut short, padded and doubled. No slot or table sector on
  the largest disk passes as sound when it's filled with 0x00, 0xe5, 0xf6 or 0xff.
- One letter of 3,982,819,328 bytes, which fills the largest disk, renamed and read back through `image`.
- Full disks of 60,000 and 600,000 clusters, with four patterns of names, and every letter revised and
  renamed. A mount in a new drive took at most 7 ms and 280 ms.
- The README's examples run, and a program made of them proves. A caller can't change `drive.disk`.

### For the owner to decide
Each of these follows README.md or NOTES.md, but could hurt a user. The worst come first. Unless it says
otherwise, each starts from a formatted disk of 2,880 sectors.

1. **An ejected save and one bad entry can lose the last finished save.** Save x (`x`) and bank (2,500
   bytes), and delete x. Eject a save of `new` to bank after 2 writes, flip a bit of bank's entry, and
   mount. `rescued-1` holds `new`, from the save that never finished, and the three clusters of the
   finished one are reclaimed. Rule 6 doesn't mention this limit. Should a rescue keep both chains?
2. **An ejected revise can lose the earlier draft, and save nothing.** Save bank (`one`) and revise it to
   `two`. Eject a revise to `three` after 1 write, and mount. Bank reads `two`, the report shows no damage,
   and `restore` fails with `:not_found`, though the disk had room for all three. With room to spare,
   should the draft go last?
3. **A sound but outdated first table beats a right second one.** Save bank (2,500 bytes), put back the
   first table's sector from before the save, and mount. Bank is a `:broken_chain`, `salvage` gives 0
   bytes, and the second table's good chain is overwritten. No ejection does this, but a lost write would.
4. **A sector that's bad in both tables costs the rest of the letter too.** Save 200,000 bytes, flip a bit
   in the first sector of each table, and mount. `salvage` gives 0 bytes, and 133 clusters are reclaimed,
   though their links were sound and named the letter. Should those be kept for salvage?
5. **A discarded letter can lose all its text under a report that shows no loss.** Save and discard bank
   (2,500 bytes), damage the tables as in 4, and mount. The report says `:pieced_together`, with nothing
   damaged, reclaimed or lost. Only `wastebasket()` shows the mark. Rule 4 promises to tell of a loss.
6. **An image that's one sector short or long is `:unformatted`,** as a blank disk is, though every letter
   is there and the first label gives the right size. A caller that formats on `:unformatted` would erase
   it. Padding the short one with zeros makes it mount. Should this be a problem of its own?
7. **One old label outweighs a label for another size.** Copy a 140-sector disk's image over the start of
   a 2,880-sector one, as when a file isn't truncated, and mount that. It trusts the last label and makes
   804 writes, after which the small disk's image is `:unformatted`. Should labels that disagree be refused?
8. **A rename can be refused for a name that `list` doesn't show** (the open question in NOTES.md). Save and
   revise bank, save and discard loan, and rename bank to loan. It fails with `:name_taken`, "another letter
   has that name", though the ticket calls loan free. Nothing is lost.
9. **A renamed letter takes over an unrelated discarded one.** Save bank and aunt, discard bank, and rename
   aunt to bank, as in the ticket's case 4. The next revise of bank purges the old bank's text for good.

## 2027-01-07, a second look
**I found no bug.** I looked where the review above didn't, with a model of the disk's bytes that I wrote
in Python, and a program that imports the package:
- 2,300 disks that stayed in use as they wore, through 597,000 calls and 57,600 rounds of damage, such as
  outdated, misplaced and torn sectors. 43,000 of the calls were on damaged or rescued letters. Every
  answer and report matched, exact counts included, in a plain build, a development one and a release.
- Every table of three clusters with two owners, under 30 pairs of entries: 39,930 disks. Each mount also
  came to the same bytes when it was ejected after every write.
- 1,500 ejected disks from five earlier versions, back to before the tuning. Today's code writes the same
  bytes for the same calls, and mounts those disks as they did.
- 60,000 names that were made to share one bucket of the index. A mount in a new drive took 11 ms.
- On 60,000 and 600,000 clusters: refusals, discarding, restoring and purging everything, one letter renamed
  to and fro, and reuse of the emptied disk. None took quadratic time. In a new drive, each `list` or
  `wastebasket` sorts the names afresh, which took 14 ms and 250 ms.
- A copied drive, and a drive given its own sectors, names and texts as arguments.
- `stet release` of the package and of an importer that makes every call, and `stet prove deps` there.

The importer also builds for JavaScript, but I didn't run that.

### For the owner to decide
These add to the nine above, and start from the same disk. The worst come first.

10. **A damaged letter displaces the only good draft.** Save bank (`one`), revise it to `two`, flip a bit
    of `two`, and mount. `read` fails, and `read_discarded` gives `one`. Discard the ruined letter, and
    `one` is purged in its favor. Revising a broken letter to what `salvage` returns does the same, even if
    that's 0 bytes. Should a damaged letter be refused a whole one's place?
11. **The same revise twice loses the draft.** Save bank (`one`), and eject a revise to `two` after 5
    writes. It fails with `:ejected`, but has taken effect. Mount and repeat it without looking, as is safe
    for a save. Both letters now read `two`. Should a revise to the same text do nothing?
12. **The README's way to make room can empty the wastebasket and save nothing.** Save novel (700,000
    bytes), and save and discard tax. Save 700,000 other bytes to novel as in "Making room on a full disk".
    Tax is purged, and the save still fails with `:disk_full`. Should the example check that it will fit?
13. **An outdated directory sector loses a finished save.** Save bank (`one`), save it again (2,500 bytes),
    put back the directory's sector from in between, and mount. `salvage` gives 0 bytes, and the new chain
    is reclaimed, though it's whole and names bank's slot. If the second save was of a new letter, that
    just vanishes, with no damage or lost entry reported. As in 3, it takes a lost write, not an ejection.
14. **One bad bit in each label makes the disk `:unformatted`,** even in their unused bytes, with every
    letter intact. No call mounts it, and as in 6 a caller might format it. Should sound tables count?
15. **An ejected rename can strand the draft.** Save and revise bank, eject its rename to loan after 1
    write, and mount. The report shows nothing, but `restore` of bank fails with `:not_found`. Revise bank
    before trying again, and the rename fails with `:name_taken`, as in 8. The draft is still under loan.
16. **A rescue can show a deleted letter's text.** Save 1,020 bytes, delete them, save bank (`hi`), flip a
    bit of its entry, and mount. The salvage of `rescued-0` has the deleted text from byte 512 on. Should a
    save blank the rest of its last cluster?
