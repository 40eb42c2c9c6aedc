import typewriter { Disk, Drive, MountReport }
import ./fixtures { bank_on, with_draft }
import ./helpers { ejected_at_each_write, formatted_drive, mounted_drive, with_wiped }

// A disk of ten clusters has its labels in sectors 0 and 25, its tables in 1 and 2, and its
// directory in 3 and 4.

test "a freshly formatted disk is all free, and mounts without a write" {
  var drive = formatted_drive(2880)
  drive.eject_after(0)
  expect drive.mount() == MountReport {}
  expect drive.free_clusters() == 1333
}

test "a disk that was never formatted is refused, and left alone" {
  var drive = Drive.new(Disk.blank(26))
  expect drive.mount() fails :unformatted
  expect drive.disk.write_count == 0
}

test "an image that has lost its end is refused" {
  var drive = Drive.new(Disk.of_image(mounted_drive(10).disk.image()[..20 * 512]))
  expect drive.mount() fails :bad_label
}

type Mishap = sector_short | sector_long | bit_in_each_label | filled

test "a disk that isn't blank and has no right label is left alone, and can be formatted" {
  var image = with_draft().disk.image()
  match each(Mishap.all) {
    :sector_short => image.truncate(2879 * 512)
    :sector_long => image.grow_by(512, 0)
    :bit_in_each_label => for number in [0, 2879] { image[number * 512 + 100] ^= 1 }
    :filled => image.fill(0xe5)
  }

  var drive = Drive.new(Disk.of_image(image))
  expect drive.mount() fails :bad_label
  expect drive.disk.write_count == 0

  drive.format()
  expect drive.mount() == MountReport {} and drive.list() == [] and drive.wastebasket() == []
}

type End = right | blank | spoiled

test "with no right label, a disk is only unformatted if both ends are blank, even mid-format" {
  ends = [each(End.all), each(End.all)]
  var disk = copy mounted_drive(10).disk
  for at, number in [0, 25] {
    var sector = if ends[at] == :right { copy disk.sectors[number] } else { [0; 512] }
    if ends[at] == :spoiled { sector[511] = 1 }
    disk.write(number, sector)
  }

  // A format blanks the first label, and then the last.
  var drive = Drive.new(disk)
  writes = each(0..=2)
  drive.eject_after(writes)
  expect drive.format() fails :ejected
  drive.reinsert()
  left = ends[writes..]
  if left.has(:right) {
    expect drive.mount() == MountReport {}
  } else if left.has(:spoiled) {
    expect drive.mount() fails :bad_label
  } else {
    expect drive.mount() fails :unformatted
  }
}

test "an image that has lost its last sector mounts once a blank one is added" {
  var image = with_draft().disk.image()
  image.truncate(2879 * 512)
  image.grow_by(512, 0)
  var drive = Drive.new(Disk.of_image(image))
  expect drive.mount() == MountReport {} and bank_on(drive) == ("two", "one", 1331)
}

test "an ejected format of a healthy disk never leaves a bad label" {
  var drives = ejected_at_each_write(with_draft(), (edit drive) => drive.format())
  for edit drive in drives {
    drive.reinsert()
    _ = drive.mount() catch problem { expect problem == :unformatted }
  }
}

test "a disk can only be used while it's in the drive and mounted" {
  var drive = mounted_drive(10)
  drive.eject()
  expect drive.free_clusters() fails :ejected
  expect drive.mount() fails :ejected
  expect drive.format() fails :ejected

  drive.reinsert()
  expect drive.free_clusters() fails :not_mounted
  _ = drive.mount()
  expect drive.free_clusters() == 10
}

test "a mount restores a wiped label, table or directory sector" {
  (number, report) = each(
    (0, MountReport {}),
    (25, MountReport {}),
    (1, MountReport { table_used: :second }),
    (2, MountReport {}),
    (4, MountReport { lost_entries: 8 }),
  )

  healthy = mounted_drive(10)
  var drive = with_wiped(healthy, [number])
  expect drive.mount() == report
  expect drive.disk.sectors == healthy.disk.sectors
}

test "a half-formatted disk can't be mounted" {
  var drive = Drive.new(Disk.blank(26))
  drive.eject_after(each(0..7))
  expect drive.format() fails :ejected
  drive.reinsert()
  expect drive.mount() fails :unformatted
}
