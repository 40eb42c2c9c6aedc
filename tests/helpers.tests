import typewriter { Disk, Drive, sector_size, sectors_for }

pub fn mounted_drive(cluster_count: Int) -> Drive {
  var drive = Drive.new(Disk.blank(sectors_for(cluster_count)))
  drive.format()
  _ = drive.mount()
  drive
}

// Returns a drive with a copy of this one's disk, in which some sectors have been wiped.
pub fn with_wiped(drive: Drive, numbers: [Int]) -> Drive {
  var image = drive.disk.image()
  for number in numbers {
    image[number * sector_size..(number + 1) * sector_size].fill(0)
  }

  Drive.new(Disk.of_image(image))
}
