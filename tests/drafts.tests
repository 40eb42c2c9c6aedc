// A letter's draft is the discarded letter of its name. These are the times when it has to be kept.
import crc
import typewriter { Drive, Listing, MountReport }
import ./fixtures {
  Triple, bank_on, cluster_count, damaged, empty_drive, forger_of, original, with_bad_entry,
  with_draft,
}
import ./helpers { ejected_at_each_write, mounted_drive, recover }
import ./inspector { nothing }

// What a revise of bank leaves after a mount, for each ejection, and last for none.
fn after_revises(start: Drive, text: Str, clusters: Int = cluster_count) -> List<Drive> {
  var drives = ejected_at_each_write(start, (edit drive) => drive.revise("bank", text))
  var finished = copy start
  finished.revise("bank", text)
  drives.push(finished)
  for edit drive in drives {
    report = recover(edit drive, clusters)
    expect report.damaged == [] and report.lost_entries == 0
  }

  drives
}

fn stages_in(drives: [Drive]) -> List<Triple> {
  var stages = drives.map(drive => bank_on(drive))
  stages.dedup()
  stages
}

test "an ejected revise keeps the draft unless it has taken effect" {
  drives = after_revises(with_draft(), original)
  expect stages_in(drives) == [("two", "one", 1331), (original, "two", 1329)]
}

test "on a nearly full disk, only a revise that needs the draft's cluster can lose it" {
  var drive = with_draft()
  drive.save("big", "x".repeat(1_361_920))
  expect stages_in(after_revises(drive, "three")) == [("two", "one", 1), ("three", "two", 1)]

  text = "x".repeat(1025)
  expect stages_in(after_revises(drive, text))
    == [("two", "one", 1), ("two", none, 2), (text, "two", 0)]

  drive.eject_after(0)
  expect drive.revise("bank", "x".repeat(2049)) fails :disk_full
}

test "an ejected revise keeps the draft even in a full directory" {
  var drive = mounted_drive(3)
  for name in "a b c d e f".words() { drive.save(name, "") }
  drive.save("bank", "one")
  drive.revise("bank", "two")
  expect drive.disk.sectors.size == 11
  expect drive.save("g", "") fails :directory_full
  expect stages_in(after_revises(drive, "three", clusters: 3))
    == [("two", "one", 1), ("three", "two", 1)]
}

test "on the smallest disk, the one cluster can go from the draft to the letter" {
  (a, c) = ("a".repeat(1024), "c".repeat(1024))
  var drive = mounted_drive(1)
  expect drive.disk.sectors.size == 7
  drive.save("bank", a)
  writes = drive.disk.write_count
  expect drive.save("bank", "x") fails :disk_full
  expect drive.revise("bank", "x") fails :disk_full
  expect drive.disk.write_count == writes

  drive.revise("bank", "")
  expect bank_on(drive) == ("", a, 0)
  drive.revise("bank", c)
  expect bank_on(drive) == (c, "", 0)
}

test "wherever a revise was ejected, the same one again leaves what a single one would" {
  var drives = after_revises(with_draft(), original)
  for edit drive in drives { drive.revise("bank", original) }
  expect stages_in(drives) == [(original, "two", 1329)]
}

test "a revise to the letter's own text writes nothing, even on a full disk" {
  var drive = with_draft()
  var writes = drive.disk.write_count
  drive.revise("bank", "two")
  expect drive.disk.write_count == writes and bank_on(drive) == ("two", "one", 1331)

  // The same size and checksum aren't enough.
  expect crc.crc32(0, "plumless") == crc.crc32(0, "buckeroo")
  for text in ["plumless", "buckeroo"] { drive.revise("bank", text) }
  expect bank_on(drive) == ("buckeroo", "plumless", 1331)

  big = "x".repeat(1_362_944)
  drive.save("big", big)
  writes = drive.disk.write_count
  drive.revise("big", big)
  expect drive.disk.write_count == writes and drive.free_clusters() == 0
  expect drive.read_discarded("big") fails :not_found
}

test "a revise to the letter's own text leaves its mark, which a save clears" {
  var forger = forger_of(with_draft())
  forger.forge_next(1, 0)
  var drive = Drive.new(forger.disk)
  marked = Listing { name: "bank", size: 3, damage: :cross_linked }
  expect drive.mount().damaged == [marked]

  drive.revise("bank", "two")
  expect drive.list() == [marked] and bank_on(drive) == ("two", "one", 1331)
  drive.save("bank", "two")
  expect drive.list() == [Listing { name: "bank", size: 3 }]
}

// Flips a bit of the text in this cluster, and mounts the disk in a new drive, which sees nothing.
fn with_decay(healthy: Drive, cluster: Int) -> Drive {
  var forger = forger_of(healthy)
  forger.flip_text_bit(cluster)
  var drive = Drive.new(forger.disk)
  marked = healthy.list().filter(letter => letter.damage is not none)
  expect drive.mount() == MountReport { damaged: marked }
  drive
}

test "a decayed letter can't displace a draft that reads, whatever room there is" {
  var drive = with_decay(with_draft(), 1)
  writes = drive.disk.write_count
  expect drive.discard("bank") fails :damaged
  for text in ["two", "three", "x".repeat(2_000_000)] {
    expect drive.revise("bank", text) fails :damaged
  }

  expect drive.disk.write_count == writes and bank_on(drive) == (damaged, "one", 1331)
}

test "a decayed letter can still be replaced by its draft, saved over, deleted or let go" {
  start = with_decay(with_draft(), 1)
  var drive = copy start
  drive.restore("bank")
  expect bank_on(drive) == ("one", damaged, 1331)
  drive.discard("bank")
  expect bank_on(drive) == (none, "one", 1332)

  drive = copy start
  drive.save("bank", "three")
  expect bank_on(drive) == ("three", "one", 1331)

  drive = copy start
  drive.delete("bank")
  expect bank_on(drive) == (none, "one", 1332)

  drive = copy start
  drive.purge("bank")
  drive.discard("bank")
  expect bank_on(drive) == (none, damaged, 1332)
}

test "a broken letter can only displace a draft that doesn't read either" {
  var forger = forger_of(with_draft())
  forger.forge_owner(1, nothing)
  var drive = Drive.new(forger.disk)
  expect drive.mount().damaged == [Listing { name: "bank", size: 3, damage: :broken_chain }]
  expect drive.salvage("bank").is_empty()
  writes = drive.disk.write_count
  expect drive.revise("bank", "") fails :damaged
  expect drive.disk.write_count == writes and bank_on(drive) == (damaged, "one", 1332)

  drive = with_decay(drive, 0)
  drive.revise("bank", "three")
  expect bank_on(drive) == ("three", damaged, 1332)
}

test "a rescued letter can't displace a draft that reads, but can change places with it" {
  var drive = with_bad_entry(with_draft(), 1)
  rescued = Listing { name: "rescued-1", size: 1024, damage: :lost_entry }
  expect drive.mount() == MountReport { damaged: [rescued] }
  drive.rename("rescued-1", "bank")
  expect bank_on(drive) == (damaged, "one", 1331)

  writes = drive.disk.write_count
  expect drive.discard("bank") fails :damaged
  expect drive.revise("bank", "two") fails :damaged
  expect drive.disk.write_count == writes

  drive.restore("bank")
  expect bank_on(drive) == ("one", damaged, 1331)
  expect drive.wastebasket() == [Listing { ..rescued, name: "bank" }]
}

test "a revise of a decayed letter to the text that it had isn't taken for a repeat" {
  var drive = empty_drive()
  drive.save("bank", "one")
  drive = with_decay(drive, 0)
  expect bank_on(drive) == (damaged, none, 1332)
  drive.revise("bank", "one")
  expect bank_on(drive) == ("one", damaged, 1331)
  expect drive.wastebasket() == [Listing { name: "bank", size: 3 }]
}
