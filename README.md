# typewriter
This Stet package is a file system for an electronic typewriter whose owner keeps pulling the disk out.
It saves, reads, lists, renames and deletes letters on a simulated disk, and has a wastebasket for taking
back a mistake. Wherever the disk is ejected, the letter being saved comes back entirely old or entirely
new, and every finished save reads back as written.

The next two sections are enough to get started. Read [Limits](#limits) before you rely on it, and look
up the rest when you need it.

## Saving and reading a letter across an ejection
Run these commands in the package's folder. They create a program beside it, which imports the package.

```sh
package=$PWD
stet new ../letters tool empty
cd ../letters
stet add "$package" office/typewriter
```

Put this in the new program's src/main.stet.

```stet
import office/typewriter { Disk, Drive }

fn main() {
  var drive = Drive.new(Disk.blank(2880))  // The disk has 2,880 sectors of 512 bytes.
  drive.format()
  _ = drive.mount()
  drive.save("aunt", "Thank you for the socks.")

  drive.eject_after(2)  // The disk pops out after two more sectors are written.
  drive.save("aunt", "About those socks.") catch :ejected { Console.print("The disk popped out.") }

  drive.reinsert()
  report = drive.mount()  // This clears up what the unfinished save left.
  Console.print("Damaged letters: {report.damaged.size}")
  Console.print("The letter says: {drive.read("aunt").utf8_lossy()}")

  drive.save("aunt", "About those socks.")
  Console.print("Now it says: {drive.read("aunt").utf8_lossy()}")
}
```

Then run it.

```sh
stet run
```

It prints these lines. The ejected save didn't get far enough, so the old letter is still whole.

```text
The disk popped out.
Damaged letters: 0
The letter says: Thank you for the socks.
Now it says: About those socks.
```

To see a save ejected at each of its writes, run `stet run demo/main.stet` in the package's folder.

## What's proved, and what's only tested
The compiler proves these for any names and texts, on a disk of any size. The first two assume that only
the drive changes the disk.
- An ejected save, discard, revise or restore leaves the letter entirely old or entirely new, and an
  ejected rename leaves it under exactly one name.
- A finished save reads back as written, after any ejections, mounts and calls about other names.
- After a mount of any disk, however damaged, the two allocation tables agree, each cluster is free or
  belongs to exactly one letter, and every cross-linked letter is marked.
- `read` only returns a text that has its recorded size and checksum. That's checked on every call.

Tests alone check that a mount's time is in proportion to the disk's size, that lists are in order, that a
disk's image keeps every byte, and that an ejected mount of a damaged disk comes to the same end when it's
tried again. They also compare every answer and byte with a plain version of the file system.
[The checks in full](#the-checks-in-full) has both lists, with their conditions.

Run the checks in the package's folder.

```sh
stet prove --thorough           # This takes three to six minutes the first time.
stet test --thorough --scripts  # This takes a minute or two.
slow/importer.sh                # This takes about a minute.
```

A program that imports the package proves part of it again, which takes about a minute the first time.
Only slow/importer.sh tries that, so run it after you change a claim or a lemma.

## Limits
- A disk has 7 to 2^23 sectors (4 GiB), and a name has 1 to 46 bytes.
- A save needs room for the new text beside the old one.
- [The wastebasket](#the-wastebasket) only goes back one step, and nothing leaves it by itself.
- A sector is assumed to be written whole or not at all.
- Decay that happens to keep a text's CRC-32 isn't noticed.

No ejection damages a letter. But a disk that decays, loses a write or is tampered with can lose text in
these ways, and [a rescue has limits](#getting-a-rescued-letter-back) too.
- **An outdated first table wins over a right second one,** if its checksums are sound. A letter that was
  saved since is cut short, perhaps to nothing, and reported as `:broken_chain`. The mount then
  overwrites the second table's good chain.
- **A sector that's bad in both tables costs the rest of each letter whose links it held.** The later
  clusters are reclaimed even if their links are sound, so `salvage` may give nothing.
- **An outdated directory sector loses a finished save,** whose clusters are reclaimed. A letter that it
  replaced is reported as `:broken_chain`, and `salvage` may give nothing. A new letter just vanishes, with
  no damage or lost entry reported.
- **One right label is trusted, even if the other is for a disk of another size.** If a small disk's image
  is copied over the start of a larger one, as when a file isn't truncated, the mount takes it for the
  larger disk and writes over it. The small disk then fails to mount with `:bad_label`.

## Calls
| Call | What it does |
|-|-|
| `Disk.blank(sectors)` | Makes a blank disk. `sectors_for(clusters)` gives a size. |
| `disk.image()`, `Disk.of_image(bytes)` | Turn a disk into bytes and back, as for keeping it in a file. |
| `disk.sectors`, `disk.write(number, sector)` | Read and write sectors directly, as for simulating damage. |
| `Drive.new(disk)` | Puts a disk in a drive, which owns it. `drive.disk` can be read or copied. |
| `format()` | Erases the disk, including its wastebasket. Mount it afterward. |
| `mount()` | Picks a sound table, rescues letters whose entries are bad, sweeps the chains, repairs the tables and returns a `MountReport`. |
| `save(name, text)` | Saves any bytes under a name, in place of any letter that has it. |
| `read(name)` | Returns the text, or fails with `:damaged` if its size or checksum is wrong, or it's a rescued letter. |
| `salvage(name)` | Returns what's left of the text, unchecked. |
| `list()`, `delete(name)`, `free_clusters()` | List the letters by name, delete one, and count the free clusters. |
| `rename(name, new_name)` | Gives the letter a new name, which any discarded letter of the old name takes too. |
| `discard(name)` | Moves the letter to the wastebasket. |
| `revise(name, text)` | Saves the text, and moves the letter that it replaces to the wastebasket. With none to replace, it's just a save. If `read` already gives that text, it writes nothing. |
| `restore(name)` | Makes the discarded letter the letter again. If a letter has that name, the two change places. |
| `purge(name)` | Removes the discarded letter for good, and frees its room. |
| `wastebasket()`, `read_discarded(name)` | List the discarded letters and read one, as `list` and `read` do the others. |
| `eject()`, `eject_after(writes)` | Pull the disk out, now or just before a later write. |
| `reinsert()` | Pushes it back in. Mount it afterward. |

Every failure is a `Problem`: `:ejected`, `:unformatted`, `:bad_label`, `:not_mounted`, `:bad_name`,
`:not_found`, `:name_taken`, `:disk_full`, `:directory_full`, `:damaged` or `:bad_image`. A call that fails
with `:ejected` may or may not have taken effect, so mount and look. Any other failure writes nothing.
A size outside the range of `Disk.blank` or `sectors_for`, or a `disk.write` past the end, is the caller's
mistake, and panics.

A mount needs a right label in the first sector or the last. With neither, it fails with `:unformatted` if
both sectors are all zeros, and otherwise with `:bad_label`, as for an image that's a sector short or long.
Such a disk may still have letters, so ask before you format it, which works on any disk. Only those two
sectors are looked at, so a disk with both ends zeroed still looks blank, whatever is between them.

## The wastebasket
It holds at most one discarded letter for each name. If a letter has that name too, the discarded one is
its *draft*. `save`, `delete`, `read`, `salvage` and `list` neither see nor change the wastebasket. So use
`revise` in place of `save`, and `discard` in place of `delete`, for whatever you may want to take back:

```stet
drive.save("bank", "Please close my account.")
drive.revise("bank", "Dear Aunt,")  // That was meant for another letter.
drive.restore("bank")
Console.print(drive.read("bank").utf8_lossy())  // Please close my account.
Console.print(drive.read_discarded("bank").utf8_lossy())  // Dear Aunt,
```

A second restore undoes the first. A discard or a revise that moves a letter to the wastebasket *displaces*
any draft, which is purged.

After the next mount, an ejected call has happened entirely or not at all, draft included. The exceptions
are a discard, and a revise whose text doesn't fit in the free clusters. Those may lose the draft and do
nothing else.

If you're unsure that a revise was saved, repeat it. One to exactly the bytes that `read` gives succeeds
and writes nothing, even on a full disk, so the draft stays. So does any mark, until `save` clears it.

### If the letter is ruined and its draft isn't
If `read` fails with `:damaged` and `read_discarded` works, the draft is your only good copy. So a discard
or a revise of that name fails with `:damaged` and writes nothing, whether or not there's room. You can:
- `restore` it, so that the draft is the letter, and the ruined one is in the wastebasket.
- `save` a new text over the ruined letter, or `delete` it. Either way, the draft stays.
- `purge` the draft if you don't want it, after which a discard or a revise works.

### Making room on a full disk
A discarded letter keeps its clusters and its directory slot. This example purges the largest letters
first, and stops once the save fits. If it can't be sure of making enough room, it purges nothing, and the
save fails again. Import `cluster_size` from the package for it:

```stet
drive.save("novel", text) catch :disk_full | :directory_full {
  needed = text.size.ceil_div(cluster_size)

  // A marked letter may have lost clusters, so it's counted as freeing none, and comes last.
  letters = drive.wastebasket().sorted_by(letter => (letter.damage is not none, -letter.size))
  unmarked = letters.filter(letter => letter.damage is none)
  held = unmarked.sum(letter => letter.size.ceil_div(cluster_size))
  if needed <= drive.free_clusters() + held {
    for letter in letters {
      drive.purge(letter.name)  // This frees a slot too.
      if needed <= drive.free_clusters() { break }
    }
  }

  drive.save("novel", text)
}
```

`discard`, `restore` and `purge` need no room. A revise needs clusters for its text and a slot, and
those of a letter that it displaces count as free.

## Renaming
```stet
drive.revise("bank", "Oops")
drive.rename("bank", "loan")
drive.restore("loan")  // This takes back the revise.
```

Only names change, even for a damaged or rescued letter, and a rename needs no room. One to the letter's
own name succeeds and writes nothing. After `:ejected` and `:not_mounted`, it checks for these in order:
1. `:not_found`, if `list` shows no letter of the old name.
2. `:bad_name`, if the new name isn't 1 to 46 bytes.
3. `:name_taken`, if `list` shows another letter of the new name.
4. `:name_taken` too, if the wastebasket has a letter of each name, since one would be lost. Purge the one
   that you don't need. If only the new name has one, that stays, and `restore(new_name)` brings it back.

If a rename is ejected, mount and look. If the letter has the new name, the rename is complete. If it has
the old one, its discarded letter may have either, and the same rename again finishes the job.

## Damage
A disk that has decayed or been tampered with can damage a letter in these ways.
- **Letters whose chains share a cluster** are all reported as `:cross_linked`. Each link names its
  owner, so the letter whose text is really there keeps it, and the others are cut off before it.
- **A chain that ends early, runs on, loops or leads astray** is reported as `:broken_chain`, and cut
  where it goes wrong.
- **A decayed text** isn't seen by a mount, which doesn't read texts. `read` fails with `:damaged`.
- **A bad slot** is one whose entry is unreadable, or repeats a lower slot's name when both or
  neither are discarded. If it has any cluster, its chain is rescued as an ordinary letter and reported
  as `:lost_entry`. Otherwise it's cleared and counted in `lost_entries`. If that mount is ejected, the
  next may count fewer, but never none.

A letter is reported by every mount, and marked in `list`, until it's saved again or deleted. To keep
what's left of one, save what `salvage` returns.

Discarded letters are swept like any others, but their marks show in `wastebasket()` and not in the
report. A letter keeps its mark as it goes in and out. To salvage a discarded one, restore it first.

### Getting a rescued letter back
A rescued letter is called `rescued-N`, where N is its slot, or `rescued-N-2`, `rescued-N-3` and so on if
that name is in use. Nothing vouches for its text, so `read` always fails with `:damaged`, even if it's
marked `:cross_linked` because its links meet another letter's. Salvage it, look for where the text
really ends, and save that much:

```stet
remains = drive.salvage("rescued-1")  // 3,072 bytes, which is all of its three clusters
Console.print(remains.utf8_lossy())
drive.save("bank", remains[..2500])
drive.delete("rescued-1")
```

Delete it last, so that no ejection can lose it. If the disk or the directory is too full for the save,
make room or save it to another disk.

A rescue has limits:
- **Its end may hold padding or older text.** The true size is lost, so you get whole clusters.
- **Of two chains, the one kept may be the wrong one.** An ejected save or revise can leave a slot with
  the old chain and the new, or part of one. The one that starts at the lower cluster is kept.
- **An empty letter can't be rescued,** as it has no cluster. It counts in `lost_entries`.

## The disk
    label | first table | second table | directory | clusters | spare sectors | label

A cluster is two sectors, and a disk has as many as fit. Numbers are 32 bits and little-endian, and
0xffffffff means "none".
- **A table sector** has 63 links, each the directory slot that owns the cluster and then the next
  cluster. A free cluster has no owner. The last four bytes are a CRC-32 of the rest, started from
  the sector's index in its table.
- **A directory sector** has eight entries of 64 bytes, and there's a slot for every cluster. An entry
  has the name's size (at 0), the name (1), a damage code (47), the first cluster (48), the text's size
  (52), the text's CRC-32 (56), and its own CRC-32 started from its slot (60). The codes are 0 for no
  damage, 1 for `:cross_linked` and 2 for `:broken_chain`. A rescued letter has 3 for `:lost_entry` or 4
  for `:cross_linked`, and its text has no CRC-32. A discarded letter adds 16 to its code, and a
  *leaving* one adds 32.

A save fills free clusters, writes their links to the first table and then the second, and switches
the directory entry with one write. Only then does it free the old chain. So an ejection can leave
nothing worse than tables that differ and a chain with no entry, and the next mount mends both.

A revise, or a restore that changes two letters' places, has two entries to write. It marks the old
letter as leaving, writes the new one's entry, and then marks the old one as discarded. A mount that
finds a leaving letter discards it if an ordinary letter has its name, and otherwise makes it ordinary
again. So the second of those writes makes the whole change. A revise writes its new entry over any
draft's, and only then frees the draft's chain, unless it needed those clusters for the text.

A rename writes the entry of any discarded letter, and then the letter's own, each in the slot that it
had. A mount doesn't finish or undo one that was ejected between the two.

## Speed
These times are from one core of a shared machine, and vary by a fifth from run to run.

test/life.stet gives a disk of 60,000 clusters and 6,000 letters 200,000 saves, as many reads, and 1,000
ejections, each followed by a mount and a list. That takes 1.1 s and 67 MB, of which the disk is 65 MB.
To time it, run `stet build test/life.stet -o tmp/life && tmp/life`.

test/full_size.stet measured these mounts of full disks.

| Clusters | Ejected mid-save | The same, in a new drive | Every letter cross-linked | Directory wiped | Half discarded, and a restore ejected |
|-:|-:|-:|-:|-:|-:|
| 60,000 | 0.3 ms | 1.4 ms | 10 ms | 16 ms | 10 ms |
| 600,000 | 3 ms | 15 ms | 170 ms | 290 ms | 290 ms |
| 3,889,472, the most | 20 ms | 140 ms | 1.2 s | 1.9 s | 2 s |

Every mount checks the tables and walks every chain. A quick sweep does that if the first table is sound
and every chain is whole, as after any ejection. Any other disk gets the general sweep. A drive only checks
the directory at its first mount, and after an ejected revise or restore. A discard or a revise reads the
whole letter, and then its draft if the letter is damaged.

## The checks in full
The claims are about the disk's bytes. A letter is *whole* if its chain is its own, has the right length,
and holds a text with its entry's checksum. It's *tangled* if its chain loops, runs on or leads to a cluster
that isn't its own. The rules about clusters and mounts cover discarded and rescued letters too, and a
leaving letter counts as being where the next mount will put it.

core/rules.stet, core/rescue.stet and core/handover.stet define the claims' words, and core/proofs/ has
their lemmas. There, an ordinary letter is *on the desk*, and a *title* is a name with its place.

The proofs take Stet's own library on trust, and assume that memory doesn't run out. The claims and the
code share the sizes of the disk's areas and the label's bytes.

### Proved of ejections
proved.stet makes the real calls. These rules don't cover a disk that also decays meanwhile.
- An ejected save leaves the letter entirely old or entirely new, and an ejected delete leaves it as it was
  or gone, even if it was damaged. A finished save reads back as written, and a finished delete stays done.
- An ejected discard, revise or restore leaves the letter entirely old or entirely new. If it's new, a
  restore brings back what it had.
- An ejected revise that fits in the free clusters leaves the letter and its draft both as they were, or
  both as they'd be with no ejection.
- Those three rules still hold after any calls about other names, more ejections, ejected mounts and
  moves to a new drive. A mount that isn't ejected then always succeeds.
- A discarded letter keeps its text through those same events, through any rename, and through saves and
  deletes of its name. If it reads and its letter doesn't, no discard or revise displaces it either.
- If a revise fits in the free clusters and isn't refused, repeating it after an ejection and a mount
  succeeds, and leaves what a single one would. Neither rule about such a revise compares what's left of a
  damaged draft.
- An ejected rename leaves the letter, as it was, under exactly one of the two names. If that's the old
  one, the same rename finishes the job.

### Proved of a bad entry
These are in proved.stet too. They assume that nothing else is wrong with the disk, and that it has been
mounted since any ejected call.
- If a whole letter's entry goes bad, and the letter wasn't empty, `salvage` of the rescued letter starts
  with all of its text, and `read` fails. That holds however many mounts are ejected first.
- If a letter's entry becomes unreadable, a whole discarded letter of that name is still discarded after
  the next mount, and `read` of the name fails.

### Proved of each call
These are in typewriter.stet and core/.
- While a disk is mounted, its tables are sound and the same byte for byte, each cluster is free or is
  on exactly one letter's chain, and no letter is tangled. The drive knows just which clusters are free.
  What it remembers of the names agrees with the disk, even across an ejection.
- A save, delete or purge, finished or not, leaves every other letter's entry, links and clusters as they
  were. A save writes text only to free clusters, and the other two write none.
- A save writes the text, the first table, the second table and the entry in that order. A save or a
  delete frees a chain only after it has written the entry.
- A discard, revise, restore or purge moves the texts as "Calls" and "The wastebasket" say, ejected or not,
  and every other name keeps its texts. A revise to the text that `read` gives succeeds and writes nothing.
- A finished rename gives the new name to the letter and any draft, and an ejected one at most to the
  draft. Nothing else changes. A rename to the letter's own name succeeds and writes nothing.
- A mount, or a call that changes a letter, is refused only for the reason that it gives, and then writes
  nothing. Otherwise it fails only if the disk is ejected. A mount only says `:unformatted` if both ends
  are all zeros.
- `read` and `read_discarded` return the text of a whole letter, and fail with `:damaged` for any other.
  `salvage` returns what the letter's own chain holds, up to its size. `list` has just the ordinary
  letters, `wastebasket` has just the discarded ones, and `free_clusters` counts the free ones.
- No call but a format makes a slot bad, wherever it's ejected, if none was bad before.
- A finished format leaves a sound and empty disk. An ejected one leaves that, a disk with no label, or the
  old one with nothing but a label changed. It only leaves `:bad_label` if a label's sector was already
  neither right nor blank.
- A mount always ends, as does each call that changes, reads or lists letters, other than a format. None of
  those panics, whatever is on the disk, unless the disk's count of writes passes 2^56.
- Every write changes one sector or, if the disk is ejected, nothing.

### Proved of mounting any disk
A mount judges each letter by the table that it trusts, which is the first if that's sound. So it can cut
a letter whose chain is whole in the other table.
- A finished mount cuts only tangled letters. Any other keeps its text or, if it's damaged, stays so and
  keeps what's left. An ejected mount does no more harm, if the first table was sound, as ejections
  leave it.
- A finished mount marks a letter `:cross_linked` if its chain leads to a used cluster that another's
  does. Otherwise an earlier mark stays, or a chain that's tangled or too short gets `:broken_chain`. No
  other letter is marked, and the report has just the ordinary letters that have a mark.
- A mount rescues just the bad slots that have a cluster, with the name given above and the chain that
  NOTES.md gives. If it's ejected among those writes, the next rescues the rest in the same way. A rescue
  changes no other letter's name or text, and no rescued letter reads as whole.
- `lost_entries` is above 0 just when a bad slot had no cluster. If that mount is ejected, the next to
  finish still has it above 0. But if the first table had decayed and no slot was cleared yet, it's only
  proved that the next mount finds a bad slot, which it may rescue.
- A sweep takes no more steps along the chains than the disk has clusters, and nor does the search for
  cross-links. Those steps are counted by hand in the code.

### Only tested
- Every answer and every byte of the disk is what a plain version of the file system gives, in random
  sessions with ejections and damage. That and a separate reader of the bytes check the layout above.
- `image` and `Disk.of_image` keep every byte, so the rules above carry over to a disk that's kept in a
  file. `eject_after` lets just that many writes through.
- Lists are in order, with no letter twice. A report has the right `table_used`, `reclaimed_clusters` and
  exact count of `lost_entries`.
- A tangled letter keeps the start of its chain on the disk, as does a rescued chain that loops or leads
  astray. That's proved of the sweep's answer, but not of the whole mount.
- No ejection gets a letter marked as damaged, or leaves a disk that needs the general sweep. After one, a
  single sound copy of each table sector is enough to keep every letter.
- The mount of a damaged disk comes to the same end if it's ejected at any write and tried again, so no
  cross-link goes unreported, and rescued letters get the same marks.
- A letter keeps its mark and its listed size as it goes in and out of the wastebasket.
- A mount writes nothing to a healthy disk, and a drive that has kept its index makes the same writes and
  reports as a new one.
- The first example above prints what's shown. The one for making room purges only what it needs, and only
  if it then saves.
- A whole mount's time is in proportion to the disk's size, apart from sorting the damaged letters' names.
  It's timed on full disks, and on seven that would take careless code quadratic time.
