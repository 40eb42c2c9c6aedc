// Helpers that suit a disk of any size.
import typewriter { Disk, Drive, MountReport, sector_size, sectors_for }

pub fn formatted_drive(sector_count: Int) -> Drive {
  var drive = Drive.new(Disk.blank(sector_count))
  drive.format()
  drive
}

pub fn mounted_drive(cluster_count: Int) -> Drive {
  var drive = formatted_drive(sectors_for(cluster_count))
  _ = drive.mount()
  drive
}

// Returns a drive with a copy of this one's disk, in which some sectors have been wiped.
pub fn with_wiped(drive: Drive, numbers: [Int]) -> Drive {
  var image = drive.disk.image()
  for number in numbers {
    image[number * sector_size..(number + 1) * sector_size].fill(0)
  }

  Drive.new(Disk.of_image(image))
}

// Texts with different seeds differ in every byte, and no two sectors of a short text are alike.
pub fn sample_text(size: Size, seed: Int = 0) -> List<u8> {
  List.filled_by(size, at => u8((at + seed) % 251))
}

// Pushes the disk back in and mounts it. A new drive, which knows nothing but what's on the disk,
// has to make the same of it.
pub fn remount(edit drive: Drive) -> MountReport {
  var stranger = Drive.new(drive.disk)
  drive.reinsert()
  report = drive.mount()
  expect stranger.mount() == report and stranger.disk.sectors == drive.disk.sectors
  expect stranger.list() == drive.list() and stranger.wastebasket() == drive.wastebasket()
  expect drive.list().all(letter => stranger.salvage(letter.name) == drive.salvage(letter.name))
  report
}
