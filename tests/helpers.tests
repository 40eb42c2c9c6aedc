// Helpers that suit a disk of any size.
import typewriter { Disk, Drive, MountReport, Problem, sector_size, sectors_for }
import ./inspector { faults_of }

pub fn formatted_drive(sector_count: Int) -> Drive {
  var drive = Drive.new(Disk.blank(sector_count))
  drive.format()
  drive
}

pub fn mounted_drive(cluster_count: Int) -> Drive {
  var drive = formatted_drive(sectors_for(cluster_count))
  _ = drive.mount()
  drive
}

// Returns a drive with a copy of this one's disk, in which some sectors have been wiped.
pub fn with_wiped(drive: Drive, numbers: [Int]) -> Drive {
  var image = drive.disk.image()
  for number in numbers {
    image[number * sector_size..(number + 1) * sector_size].fill(0)
  }

  Drive.new(Disk.of_image(image))
}

// Texts with different seeds differ in every byte, and no two sectors of a short text are alike.
pub fn sample_text(size: Size, seed: Int = 0) -> List<u8> {
  List.filled_by(size, at => u8((at + seed) % 251))
}

// Pushes the disk back in and mounts it. A new drive, which knows nothing but what's on the disk,
// has to make the same of it.
pub fn remount(edit drive: Drive) -> MountReport {
  var stranger = Drive.new(drive.disk)
  drive.reinsert()
  report = drive.mount()
  expect stranger.mount() == report and stranger.disk.sectors == drive.disk.sectors
  expect stranger.list() == drive.list() and stranger.wastebasket() == drive.wastebasket()
  expect drive.list().all(letter => stranger.salvage(letter.name) == drive.salvage(letter.name))
  report
}

// Returns what's left of the drive when the call is ejected after no write, after one, and so on up
// to all but its last.
pub fn ejected_at_each_write(start: Drive, call: fn(edit Drive) fails Problem) -> List<Drive> {
  var drives = List<Drive>()
  loop {
    var drive = copy start
    drive.eject_after(drives.size)
    call(edit drive) catch :ejected {
      drives.push(drive)
      continue
    }

    // It has finished, so it needed just this many writes.
    expect drive.disk.write_count == start.disk.write_count + drives.size
    expect not drive.disk.is_ejected()
    return drives
  }
}

// Like `remount`, but also checks that the disk is left in order, and that a mount which is ejected
// at any write and tried again comes to the same end. That may count fewer lost entries, but it
// can't hide them all.
pub fn recover(edit drive: Drive, cluster_count: Int) -> MountReport {
  var start = copy drive
  start.reinsert()
  report = remount(edit drive)
  expect faults_of(drive.disk, cluster_count) == []

  var ejected = ejected_at_each_write(start, (edit again) => { _ = again.mount() })
  for edit again in ejected {
    later = remount(edit again)
    expect later.damaged == report.damaged and again.disk.sectors == drive.disk.sectors
    expect min(report.lost_entries, 1) <= later.lost_entries <= report.lost_entries
    expect again.free_clusters() == drive.free_clusters()
    expect discarded_texts(again) == discarded_texts(drive)
  }

  report
}

// What each discarded letter reads, or none if it's damaged.
fn discarded_texts(drive: Drive) -> List<List<u8>?> {
  drive.wastebasket().map(letter => some(drive.read_discarded(letter.name)) catch :damaged { none })
}
