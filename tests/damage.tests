// Damage that no ejection can cause, and what a mount makes of it.
import typewriter { Damage, Drive, Listing, MountReport }
import ./helpers { ejected_at_each_write, mounted_drive, remount, sample_text, with_wiped }
import ./inspector { Inspector, faults_of, nothing }

const cluster_count = 70
const names = ["aunt", "bank", "cousin"]

fn text_of(slot: Int) -> List<u8> { sample_text(4000, seed: slot) }

// Aunt has slot 0 and clusters 0 to 3, bank has slot 1 and 4 to 7, and cousin has slot 2 and 8
// to 11.
fn three_letters() -> Inspector {
  var drive = mounted_drive(cluster_count)
  for slot, name in names { drive.save(name, text_of(slot)) }
  Inspector { disk: drive.disk, cluster_count }
}

fn damaged(name: Str, damage: Damage) -> Listing { Listing { name, size: 4000, damage } }

test "both letters of a cross-link are reported, and the one whose text is there keeps it" {
  (intruder, victim) = each((0, 1), (1, 0))
  var forger = three_letters()
  forger.forge_next(intruder * 4 + 1, victim * 4 + each(0..4))
  var drive = Drive.new(forger.disk)
  both: List<Listing> = [damaged("aunt", :cross_linked), damaged("bank", :cross_linked)]
  expect drive.mount() == MountReport { reclaimed_clusters: 2, damaged: both }

  expect faults_of(drive.disk, cluster_count) == []
  expect drive.read(names[intruder]) fails :damaged
  expect drive.salvage(names[intruder]) == text_of(intruder)[..2048]
  expect drive.read(names[victim]) == text_of(victim) and drive.read("cousin") == text_of(2)
  expect remount(edit drive) == MountReport { damaged: both }
}

test "deleting a letter that started in another's chain doesn't harm the other" {
  var forger = three_letters()
  forger.forge_first(0, 4)
  var drive = Drive.new(forger.disk)
  expect drive.mount().damaged == [damaged("aunt", :cross_linked), damaged("bank", :cross_linked)]

  drive.delete("aunt")
  drive.save("draft", sample_text(drive.free_clusters() * 1024))
  expect drive.read("bank") == text_of(1)
}

test "a broken chain is cut where it goes wrong, and its start can be salvaged" {
  var forger = three_letters()

  // It ends early, loops, leads to a free cluster, or runs off the disk.
  forger.forge_next(5, each(nothing, 4, 5, 30, cluster_count, nothing - 1))
  var drive = Drive.new(forger.disk)
  expect drive.mount()
    == MountReport { reclaimed_clusters: 2, damaged: [damaged("bank", :broken_chain)] }

  expect faults_of(drive.disk, cluster_count) == []
  expect drive.read("bank") fails :damaged
  expect drive.salvage("bank") == text_of(1)[..2048]
  expect drive.read("aunt") == text_of(0) and drive.read("cousin") == text_of(2)
}

test "a chain that's too long is cut to its letter's size, and the text still reads" {
  var forger = three_letters()
  forger.forge_next(7, 30)
  forger.forge_owner(30, 1)
  var drive = Drive.new(forger.disk)
  expect drive.mount()
    == MountReport { reclaimed_clusters: 1, damaged: [damaged("bank", :broken_chain)] }

  expect drive.read("bank") == text_of(1) and faults_of(drive.disk, cluster_count) == []
}

test "an entry that pointed at a free cluster doesn't get the letter that's saved there next" {
  var forger = three_letters()
  forger.forge_first(2, 12)
  var drive = Drive.new(forger.disk)
  _ = drive.mount()
  drive.save("draft", sample_text(9000))
  expect remount(edit drive) == MountReport { damaged: [damaged("cousin", :broken_chain)] }
  expect drive.salvage("cousin") == []

  drive.delete("cousin")
  expect drive.read("draft") == sample_text(9000)
}

test "a letter that started off the disk is empty, and can be saved again" {
  var forger = three_letters()
  forger.forge_first(2, each(cluster_count, 1 << 22, nothing - 1))
  var drive = Drive.new(forger.disk)
  expect drive.mount().damaged == [damaged("cousin", :broken_chain)]
  expect drive.salvage("cousin") == []

  drive.save("cousin", text_of(2))
  expect drive.read("cousin") == text_of(2) and faults_of(drive.disk, cluster_count) == []
}

test "a letter is reported until it's saved again or deleted" {
  var forger = three_letters()
  forger.forge_next(5, nothing)
  var drive = Drive.new(forger.disk)
  _ = drive.mount()
  expect remount(edit drive) == MountReport { damaged: [damaged("bank", :broken_chain)] }

  if each(true, false) { drive.save("bank", drive.salvage("bank")) } else { drive.delete("bank") }
  expect remount(edit drive) == MountReport {} and faults_of(drive.disk, cluster_count) == []
}

test "a table sector that's lost from both tables harms only the letters that use it" {
  var healthy = mounted_drive(cluster_count)
  healthy.save("aunt", sample_text(61 * 1024))
  healthy.save("bank", text_of(1))

  var drive = with_wiped(healthy, [2, 4])
  expect drive.mount()
    == MountReport { table_used: :pieced_together, damaged: [damaged("bank", :broken_chain)] }

  expect drive.read("aunt") == sample_text(61 * 1024)
  expect drive.salvage("bank") == text_of(1)[..2048] and faults_of(drive.disk, cluster_count) == []
}

test "a letter whose code says that it was rescued never reads, even with the right checksum" {
  (code, damage) = each((3, Damage.lost_entry), (4, Damage.cross_linked))
  var forger = three_letters()
  forger.forge_entry(1, 47, [u8(code)])
  var drive = Drive.new(forger.disk)
  expect drive.mount() == MountReport { damaged: [damaged("bank", damage)] }
  expect drive.read("bank") fails :damaged
  expect drive.salvage("bank") == text_of(1)
}

test "an entry that's unreadable or repeats a name is replaced, and its clusters are kept" {
  var forger = three_letters()
  forger.forge_entry(1, 1, each("aunt".bytes, [u8(0xff)][..]))
  var drive = Drive.new(forger.disk)
  report = MountReport { damaged: [Listing { name: "rescued-1", size: 4096, damage: :lost_entry }] }
  expect drive.mount() == report and drive.salvage("rescued-1").starts_with(text_of(1))
  expect drive.read("aunt") == text_of(0) and drive.read("cousin") == text_of(2)
  expect remount(edit drive) == report and faults_of(drive.disk, cluster_count) == []
}

test "a lost letter is reported even if the first mount to find it is ejected" {
  forger = three_letters()
  wiped = with_wiped(Drive.new(forger.disk), [forger.directory_sector(0)])
  drives = ejected_at_each_write(wiped, (edit drive) => { _ = drive.mount() })

  // Each of the sector's slots takes a write.
  var drive = copy drives[each(0..8)]
  expect remount(edit drive).lost_entries > 0
  expect drive.list().map(letter => letter.name) == ["rescued-0", "rescued-1", "rescued-2"]
  expect faults_of(drive.disk, cluster_count) == []
}
