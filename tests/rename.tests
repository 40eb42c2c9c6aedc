// Renaming a letter, and the discarded one that goes with it.
import typewriter { Drive, Listing, MountReport }
import ./fixtures { cluster_count, forger_of, four_letters, original, with_bad_entry, with_mistake }
import ./helpers { ejected_at_each_write, mounted_drive, remount }
import ./inspector { faults_of, nothing }

fn names_on(drive: Drive) -> List<Text> { drive.list().map(letter => letter.name) }

test "a renamed letter answers to just its new name, in any drive" {
  var drive = four_letters()

  // Each mount gives one more of the four its position in the drive's sorted index.
  for _ in 0..each(0..=4) { _ = drive.mount() }
  drive.rename("bank", "zoo")
  drive.rename("note", "Note")
  writes = drive.disk.write_count
  if each(false, true) {
    if each(false, true) { drive = Drive.new(drive.disk) }
    expect drive.mount() == MountReport {} and drive.disk.write_count == writes
  }

  expect names_on(drive) == ["Note", "aunt", "tax", "zoo"]
  expect drive.read("zoo") == original.bytes and drive.free_clusters() == 1328
  expect drive.read("bank") fails :not_found
}

test "a revise can be taken back under the new name" {
  var drive = with_mistake()
  drive.rename("bank", "loan")
  expect drive.read("loan") == "Oops" and drive.free_clusters() == 1327
  expect drive.wastebasket() == [Listing { name: "loan", size: 2500 }]
  expect drive.restore("bank") fails :not_found
  drive.restore("loan")
  expect drive.read("loan") == original.bytes and drive.read_discarded("loan") == "Oops"
}

test "a rename that's refused, or is to the letter's own name, writes nothing" {
  var drive = if each(false, true) { with_mistake() } else { four_letters() }
  drive.discard("tax")
  writes = drive.disk.write_count
  expect drive.rename("tax", "x") fails :not_found
  expect drive.rename("tax", "tax") fails :not_found
  expect drive.rename("nobody", "") fails :not_found
  expect drive.rename("", "aunt") fails :not_found
  for name in ["", "x".repeat(47), "é".repeat(24)] {
    expect drive.rename("bank", name) fails :bad_name
  }

  expect drive.rename("bank", "aunt") fails :name_taken
  drive.rename("bank", "bank")
  drive.eject()
  for name in ["bank", "nobody"] { expect drive.rename(name, "bank") fails :ejected }
  drive.reinsert()
  for name in ["bank", "nobody"] { expect drive.rename(name, "bank") fails :not_mounted }
  expect drive.disk.write_count == writes

  _ = drive.mount()
  drive.rename("bank", "x".repeat(46))
  expect names_on(drive) == ["aunt", "note", "x".repeat(46)]
}

test "a name is free once its letter is discarded or deleted" {
  var drive = four_letters()
  drive.discard("bank")
  drive.rename("aunt", "bank")
  expect names_on(drive) == ["bank", "note", "tax"] and drive.free_clusters() == 1328
  expect drive.read("bank") == "Dear Aunt" and drive.read_discarded("bank") == original.bytes

  drive.delete("tax")
  drive.rename("bank", "tax")
  expect drive.read("tax") == "Dear Aunt" and drive.read_discarded("tax") == original.bytes
}

test "if both names have a discarded letter, a rename is refused until one is purged" {
  var drive = with_mistake()
  drive.discard("aunt")
  writes = drive.disk.write_count
  expect drive.rename("bank", "aunt") fails :name_taken
  expect drive.disk.write_count == writes

  (purged, kept) = each(("aunt", original[..]), ("bank", "Dear Aunt"))
  drive.purge(purged)
  drive.rename("bank", "aunt")
  expect drive.read("aunt") == "Oops" and drive.read_discarded("aunt") == kept.bytes
}

test "a rename works on a full disk with a full directory" {
  var drive = mounted_drive(1)
  for name in "a b c d e f g".words() { drive.save(name, "") }
  drive.revise("a", "x")
  drive.rename("a", "h")
  expect names_on(drive).join(" ") == "b c d e f g h" and drive.read("h") == "x"
  expect drive.wastebasket() == [Listing { name: "h", size: 0 }]
}

test "an ejected rename is finished by the same rename again" {
  var finished = with_mistake()
  finished.rename("bank", "loan")
  drives = ejected_at_each_write(with_mistake(), (edit drive) => drive.rename("bank", "loan"))
  var drive = copy drives[each(0..drives.size)]
  if each(false, true) { drive = Drive.new(drive.disk) }
  expect remount(edit drive) == MountReport {} and drive.free_clusters() == 1327
  expect names_on(drive) == ["aunt", "bank", "note", "tax"] and drive.read("bank") == "Oops"

  drive.rename("bank", "loan")
  expect drive.disk.sectors == finished.disk.sectors and faults_of(drive.disk, cluster_count) == []
  expect drive.list() == finished.list() and drive.wastebasket() == finished.wastebasket()
  drive.restore("loan")
  expect drive.read("loan") == original.bytes
}

test "a rescued letter is still a rescued one under its new name" {
  var drive = with_bad_entry(four_letters(), 1)
  _ = drive.mount()
  drive.rename("rescued-1", "bank")
  rescued = Listing { name: "bank", size: 3072, damage: :lost_entry }
  expect drive.list()[1] == rescued and remount(edit drive) == MountReport { damaged: [rescued] }
  expect drive.read("bank") fails :damaged
  expect drive.salvage("bank").starts_with(original)
}

test "a damaged letter and a damaged discarded one each keep their size, mark and text" {
  var forger = forger_of(with_mistake())
  forger.forge_next(1, nothing)
  forger.forge_next(5, 4)
  var drive = Drive.new(forger.disk)
  _ = drive.mount()
  drive.rename("bank", "loan")
  expect remount(edit drive).damaged[0] == Listing { name: "loan", size: 4, damage: :cross_linked }
  expect drive.wastebasket() == [Listing { name: "loan", size: 2500, damage: :broken_chain }]
  expect drive.read("loan") == "Oops"
  drive.restore("loan")
  expect drive.salvage("loan") == original.bytes[..1024]
}
