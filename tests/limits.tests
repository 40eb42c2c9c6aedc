// What README.md's "Limits" says that the package can't put right.
import typewriter { Disk, Drive, Listing, MountReport }
import ./fixtures { bank_on, damaged, empty_drive, original, with_bad_entry, with_draft }
import ./helpers { formatted_drive, remount }

fn broken_bank(size: Size) -> Listing { Listing { name: "bank", size, damage: :broken_chain } }

// Returns a new drive, whose disk has lost the writes to one sector that came after `earlier`.
fn with_outdated(later: Drive, number: Int, earlier: Drive) -> Drive {
  var disk = copy later.disk
  disk.write(number, earlier.disk.sectors[number])
  Drive.new(disk)
}

test "an ejected rename strands the draft, until the letter's newer one is purged" {
  var drive = with_draft()
  drive.eject_after(1)
  expect drive.rename("bank", "loan") fails :ejected
  expect remount(edit drive) == MountReport {}
  expect bank_on(drive) == ("two", none, 1331) and drive.read_discarded("loan") == "one"

  drive.revise("bank", "three")
  writes = drive.disk.write_count
  expect drive.rename("bank", "loan") fails :name_taken
  expect drive.disk.write_count == writes

  drive.purge("bank")
  drive.rename("bank", "loan")
  expect drive.read("loan") == "three" and drive.read_discarded("loan") == "one"
}

test "of the two chains that an ejected revise leaves in the draft's slot, only one is rescued" {
  var drive = with_draft()
  drive.eject_after(3)
  expect drive.revise("bank", "three") fails :ejected
  drive = with_bad_entry(drive, 0)
  rescued = Listing { name: "rescued-0", size: 1024, damage: :lost_entry }
  expect drive.mount() == MountReport { reclaimed_clusters: 1, damaged: [rescued] }
  expect bank_on(drive) == ("two", none, 1331)
  expect drive.salvage("rescued-0") == concat(["one", List.filled(1021, u8(0))])
}

test "a sector that's bad in both tables costs the rest of a letter, unreported if it's discarded" {
  var drive = empty_drive()
  drive.save("bank", "b".repeat(200_000))
  drive.discard("bank")
  var image = drive.disk.image()
  for number in [1, 23] { image[number * 512] ^= 1 }

  drive = Drive.new(Disk.of_image(image))
  expect drive.mount() == MountReport { table_used: :pieced_together, reclaimed_clusters: 133 }
  expect bank_on(drive) == (none, damaged, 1333) and drive.wastebasket() == [broken_bank(200_000)]
}

test "an outdated sector of the first table or the directory loses a finished save" {
  (number, reclaimed_clusters, size) = each((1, 1, 2500), (45, 3, 3))
  var earlier = empty_drive()
  earlier.save("bank", "one")
  var later = copy earlier
  later.save("bank", original)

  var drive = with_outdated(later, number, earlier)
  expect drive.mount() == MountReport { reclaimed_clusters, damaged: [broken_bank(size)] }
  expect bank_on(drive) == (damaged, none, 1333) and drive.salvage("bank").is_empty()
}

test "an outdated directory sector loses a new letter, with no damage reported" {
  var later = empty_drive()
  later.save("bank", original)
  var drive = with_outdated(later, 45, empty_drive())
  expect drive.mount() == MountReport { reclaimed_clusters: 3 } and drive.list() == []
}

test "a small disk's image over the start of a larger one is mounted as the larger, and ruined" {
  small = formatted_drive(140).disk.image()
  var image = empty_drive().disk.image()
  image[..small.size].copy_from(small)
  var drive = Drive.new(Disk.of_image(image))
  _ = drive.mount()
  expect drive.free_clusters() == 1333

  drive = Drive.new(Disk.of_image(drive.disk.image()[..small.size]))
  expect drive.mount() fails :bad_label
}
