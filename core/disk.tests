test "an ejection lets exactly the given number of writes through" {
  writes = each(0..4)
  var disk = Disk.blank(7)
  disk.eject_after(writes)
  for number in 0..writes { disk.write(number, [1; sector_size]) }
  expect not disk.is_ejected()

  expect disk.write(writes, [1; sector_size]) fails :ejected
  expect disk.is_ejected() and disk.write_count == writes
  expect disk.image() == List.filled_by(7 * sector_size, at => u8(at < writes * sector_size))
}

test "an ejected disk takes no writes until it's reinserted" {
  var disk = Disk.blank(7)
  disk.eject()
  disk.eject_after(5)
  expect disk.write(0, [1; sector_size]) fails :ejected

  disk.reinsert()
  disk.write(0, [1; sector_size])
  expect disk.sectors[0] == [1; sector_size]
}

test "a disk keeps the bytes of its image" {
  image = List.filled_by(9 * sector_size, at => u8(at % 251))
  expect Disk.of_image(image).image() == image
}

test "an image that's too small or ends inside a sector is refused" {
  size = each(0, 6 * sector_size, 7 * sector_size + 1)
  expect Disk.of_image(List.filled(size, u8(0))) fails :bad_image
}
