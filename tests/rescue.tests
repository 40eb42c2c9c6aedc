// Letters whose entries go bad, and how a mount rescues them.
import typewriter { Damage, Drive, Listing, MountReport }
import ./fixtures { cluster_count, forger_of, four_letters, letters, with_bad_entry }
import ./helpers { mounted_drive, recover, remount, sample_text, with_wiped }
import ./inspector { faults_of, nothing }

fn rescued(name: Str, size: Size, damage: Damage = :lost_entry) -> Listing {
  Listing { name, size, damage }
}

fn padded(text: [u8], zeros: Size) -> List<u8> { concat([text, List.filled(zeros, u8(0))]) }

test "a letter is rescued, whichever bit of its entry is flipped" {
  set_time_limit(120s)
  healthy = four_letters()
  report = MountReport { damaged: [rescued("rescued-1", 3072)] }
  for bit in 0..512 {
    var drive = with_bad_entry(healthy, 1, bit)
    expect drive.mount() == report and drive.free_clusters() == 1328
    expect drive.list().map(letter => letter.name) == ["aunt", "note", "rescued-1", "tax"]
    expect drive.read("bank") fails :not_found
    expect drive.read("rescued-1") fails :damaged
    expect drive.salvage("rescued-1") == padded("b".repeat(2500), 572)
  }
}

test "every later mount reports a rescued letter, and writes nothing" {
  var drive = with_bad_entry(four_letters(), 1)
  report = drive.mount()
  if each(false, true) { drive = Drive.new(drive.disk) }
  drive.eject_after(0)
  expect drive.mount() == report and drive.list()[2] == rescued("rescued-1", 3072)
  expect drive.read("rescued-1") fails :damaged
}

test "a rescued letter can be put back under its old name" {
  var drive = with_bad_entry(four_letters(), 1)
  _ = drive.mount()
  drive.save("bank", drive.salvage("rescued-1")[..2500])
  drive.delete("rescued-1")
  expect remount(edit drive) == MountReport {} and drive.free_clusters() == 1328
  for (name, text) in letters { expect drive.read(name) == text.bytes }
}

test "a wiped directory sector costs only its empty letter, wherever the mount is ejected" {
  var drive = with_wiped(four_letters(), [45])
  three: List<Listing> = [
    rescued("rescued-0", 1024),
    rescued("rescued-1", 3072),
    rescued("rescued-3", 1024),
  ]
  expect recover(edit drive, cluster_count) == MountReport { damaged: three, lost_entries: 5 }
  expect drive.list() == three
  expect drive.salvage("rescued-0") == padded("Dear Aunt", 1015)
}

test "a rescued letter doesn't take a name that's in use" {
  var healthy = four_letters()
  for name in ["rescued-1", "rescued-1-2"] { healthy.save(name, "mine") }
  var drive = with_bad_entry(healthy, 1)
  expect drive.mount() == MountReport { damaged: [rescued("rescued-1-3", 3072)] }
  expect drive.read("rescued-1") == "mine" and drive.read("rescued-1-2") == "mine"
}

test "an entry that repeats a name is rescued, and its checksum isn't trusted" {
  var forger = forger_of(four_letters())
  forger.forge_entry(3, 0, concat([[u8(4)], "aunt"]))
  var drive = Drive.new(forger.disk)
  expect drive.mount() == MountReport { damaged: [rescued("rescued-3", 1024)] }
  expect drive.read("aunt") == "Dear Aunt" and drive.salvage("rescued-3") == "t".repeat(1024).bytes
  expect drive.read("rescued-3") fails :damaged
}

test "of the two chains that an ejected save leaves, the one that starts lower is rescued" {
  var ejected = four_letters()
  ejected.eject_after(3)
  expect ejected.save("aunt", "Dear Aunt, again") fails :ejected
  var drive = with_bad_entry(ejected, 0)
  expect drive.mount()
    == MountReport { reclaimed_clusters: 1, damaged: [rescued("rescued-0", 1024)] }

  expect drive.salvage("rescued-0") == padded("Dear Aunt", 1015) and drive.free_clusters() == 1328
}

test "a rescued letter that runs into another is cross-linked, and still doesn't read" {
  var forger = forger_of(four_letters())
  forger.forge_next(3, 4)
  var drive = with_bad_entry(Drive.new(forger.disk), 1)
  both: List<Listing> = [
    rescued("rescued-1", 3072, :cross_linked),
    Listing { name: "tax", size: 1024, damage: :cross_linked },
  ]
  for _ in 0..2 {
    expect remount(edit drive) == MountReport { damaged: both }
    expect drive.read("tax") == "t".repeat(1024).bytes
    expect drive.read("rescued-1") fails :damaged
    expect drive.salvage("rescued-1") == padded("b".repeat(2500), 572)
    expect faults_of(drive.disk, cluster_count) == []
  }
}

test "a rescued chain starts where nothing leads, or else lowest, and stops where it goes wrong" {
  // The next cluster of each of bank's three, and the chain that's kept.
  cases: List<(List<Int>, List<Int>)> = [
    ([nothing, 1, 2], [3, 2, 1]),
    ([3, 1, 2], [1, 3, 2]),
    ([2, 3, 2], [1, 2, 3]),
    ([nothing, 1, 1], [2, 1]),
    ([1, 3, nothing], [2, 3]),
    ([2, 30, nothing], [1, 2]),
    ([cluster_count, 3, nothing], [1]),
  ]

  (nexts, chain) = cases[each(0..cases.size)]
  text = sample_text(3072)
  var healthy = mounted_drive(cluster_count)
  healthy.save("aunt", "Dear Aunt")
  healthy.save("bank", text)
  var forger = forger_of(healthy)
  for at, next in nexts { forger.forge_next(1 + at, next) }

  var drive = with_bad_entry(Drive.new(forger.disk), 1)
  damaged: List<Listing> = [rescued("rescued-1", chain.size * 1024)]
  expect drive.mount() == MountReport { reclaimed_clusters: 3 - chain.size, damaged }
  expect drive.salvage("rescued-1") == chain.flat_map(c => copy text[(c - 1) * 1024..c * 1024])
  expect faults_of(drive.disk, cluster_count) == []
}

test "a full disk with a full directory has every letter rescued" {
  var full = mounted_drive(8)
  for slot in 0..8 { full.save("{slot}", sample_text(1024, seed: slot)) }
  var drive = with_wiped(full, [3])
  damaged = List.filled_by(8, slot => rescued("rescued-{slot}", 1024))
  expect drive.mount() == MountReport { damaged } and drive.free_clusters() == 0
  expect drive.save("one more", "") fails :directory_full
  for slot in 0..8 {
    expect drive.salvage("rescued-{slot}") == sample_text(1024, seed: slot)
  }
}

test "a rescued text outlasts other saves, and is an ordinary letter once it's saved again" {
  var drive = with_bad_entry(four_letters(), 1)
  _ = drive.mount()
  drive.save("novel", sample_text(drive.free_clusters() * 1024))
  drive.delete("novel")
  drive.save("rescued-1", drive.salvage("rescued-1"))
  expect remount(edit drive) == MountReport {} and drive.free_clusters() == 1328
  expect drive.read("rescued-1") == padded("b".repeat(2500), 572)
}

test "a rescued letter that's damaged again stays marked, and doesn't read" {
  var drive = with_bad_entry(four_letters(), 1)
  _ = drive.mount()
  (cluster, next, damage) = each((0, 1, Damage.cross_linked), (2, nothing, Damage.lost_entry))
  var forger = forger_of(drive)
  forger.forge_next(cluster, next)
  drive = Drive.new(forger.disk)
  expect drive.mount().damaged.last() == rescued("rescued-1", 3072, damage)
  expect drive.read("rescued-1") fails :damaged
}
