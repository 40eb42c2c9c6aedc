# Reviews

## 2027-01-07, after `rename`
**I found no bug.** All of this went through a program that imports the package:
- 286,000 random calls against a model of my own, on disks of 7 to 600 sectors, often full. 17,000 were
  ejected, as were many of the mounts after them, some with a copy of each table sector decayed. Names
  had NULs, emoji, 46 and 47 bytes, and the forms that a rescue makes up. Lists stayed in order.
- 1,669 disks with flipped bits, wiped sectors, forged links and repeated or leaving entries. Each mount
  was ejected at every write, and came to the same bytes and marks. All the room could be had back.
- A disk's image saved as a letter, and images cut short, padded and doubled. No slot or table sector on
  the largest disk passes as sound when it's filled with 0x00, 0xe5, 0xf6 or 0xff.
- One letter of 3,982,819,328 bytes, which fills the largest disk, renamed and read back through `image`.
- Full disks of 60,000 and 600,000 clusters, with four patterns of names, and every letter revised and
  renamed. A mount in a new drive took at most 7 ms and 280 ms.
- The README's examples run, and a program made of them proves. A caller can't change `drive.disk`.

### For the owner to decide
Each of these follows README.md or NOTES.md, but could hurt a user. The worst come first. Unless it says
otherwise, each starts from a formatted disk of 2,880 sectors.

1. **An ejected save and one bad entry can lose the last finished save.** Save x (`x`) and bank (2,500
   bytes), and delete x. Eject a save of `new` to bank after 2 writes, flip a bit of bank's entry, and
   mount. `rescued-1` holds `new`, from the save that never finished, and the three clusters of the
   finished one are reclaimed. Rule 6 doesn't mention this limit. Should a rescue keep both chains?
2. **An ejected revise can lose the earlier draft, and save nothing.** Save bank (`one`) and revise it to
   `two`. Eject a revise to `three` after 1 write, and mount. Bank reads `two`, the report shows no damage,
   and `restore` fails with `:not_found`, though the disk had room for all three. With room to spare,
   should the draft go last?
3. **A sound but outdated first table beats a right second one.** Save bank (2,500 bytes), put back the
   first table's sector from before the save, and mount. Bank is a `:broken_chain`, `salvage` gives 0
   bytes, and the second table's good chain is overwritten. No ejection does this, but a lost write would.
4. **A sector that's bad in both tables costs the rest of the letter too.** Save 200,000 bytes, flip a bit
   in the first sector of each table, and mount. `salvage` gives 0 bytes, and 133 clusters are reclaimed,
   though their links were sound and named the letter. Should those be kept for salvage?
5. **A discarded letter can lose all its text under a report that shows no loss.** Save and discard bank
   (2,500 bytes), damage the tables as in 4, and mount. The report says `:pieced_together`, with nothing
   damaged, reclaimed or lost. Only `wastebasket()` shows the mark. Rule 4 promises to tell of a loss.
6. **An image that's one sector short or long is `:unformatted`,** as a blank disk is, though every letter
   is there and the first label gives the right size. A caller that formats on `:unformatted` would erase
   it. Padding the short one with zeros makes it mount. Should this be a problem of its own?
7. **One old label outweighs a label for another size.** Copy a 140-sector disk's image over the start of
   a 2,880-sector one, as when a file isn't truncated, and mount that. It trusts the last label and makes
   804 writes, after which the small disk's image is `:unformatted`. Should labels that disagree be refused?
8. **A rename can be refused for a name that `list` doesn't show** (the open question in NOTES.md). Save and
   revise bank, save and discard loan, and rename bank to loan. It fails with `:name_taken`, "another letter
   has that name", though the ticket calls loan free. Nothing is lost.
9. **A renamed letter takes over an unrelated discarded one.** Save bank and aunt, discard bank, and rename
   aunt to bank, as in the ticket's case 4. The next revise of bank purges the old bank's text for good.
