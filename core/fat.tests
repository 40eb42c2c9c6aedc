import ./layout { sectors_for }

// Each table has three sectors, and the last is partly filled.
const three_sectors = Layout.of(sectors_for(130))

fn sample_links(owner: Slot) -> List<Link?> {
  List<Link?>.filled_by(130, cluster => match cluster % 3 {
    0 => Link { owner, next: u32(cluster + 1) }
    1 => Link { owner, next: none }
    else => none
  })
}

fn disk_with(first: [Link?], second: [Link?]) -> Disk {
  var disk = Disk.blank(three_sectors.sector_count)
  for index in 0..3 {
    disk.write(three_sectors.table_sector(:first, index), encode_sector(first, index))
    disk.write(three_sectors.table_sector(:second, index), encode_sector(second, index))
  }

  disk
}

fn flip_bit(edit disk: Disk, twin: Twin, index: Size, at: Size = 0) {
  number = three_sectors.table_sector(twin, index)
  var sector = copy disk.sectors[number]
  sector[at] ^= 1
  disk.write(number, sector)
}

fn chosen_links(disk: Disk) -> List<Link?> {
  load(disk, three_sectors, choose(disk, three_sectors))
}

test "the first table is picked when both are sound, since it's written first" {
  disk = disk_with(sample_links(1), sample_links(2))
  expect choose(disk, three_sectors) == :first and chosen_links(disk) == sample_links(1)
}

test "a change to any byte of the first table gets the second picked" {
  var disk = disk_with(sample_links(1), sample_links(2))
  for at in 0..512 {
    flip_bit(edit disk, :first, 2, at)
    expect choose(disk, three_sectors) == :second and chosen_links(disk) == sample_links(2)
    flip_bit(edit disk, :first, 2, at)
  }
}

test "a sector that's blank, or belongs elsewhere in the table, isn't sound" {
  var disk = disk_with(sample_links(1), sample_links(1))
  sector = each(blank_sector, encode_sector(sample_links(1), 1))
  disk.write(three_sectors.table_sector(:first, 0), sector)
  expect choose(disk, three_sectors) == :second
}

test "two unsound tables are pieced together, and only what both have lost is free" {
  var disk = disk_with(sample_links(1), sample_links(1))
  flip_bit(edit disk, :first, 0)
  flip_bit(edit disk, :second, 1)
  expect choose(disk, three_sectors) == :pieced_together and chosen_links(disk) == sample_links(1)

  flip_bit(edit disk, :first, 1)
  links = chosen_links(disk)
  for cluster, link in sample_links(1) {
    expect links[cluster] == if 63 <= cluster < 126 { none } else { link }
  }
}

test "a repair writes only the sectors that differ" {
  var disk = disk_with(sample_links(1), sample_links(1))
  flip_bit(edit disk, each(Twin.all), 1)
  writes_before = disk.write_count
  repair(edit disk, three_sectors, choose(disk, three_sectors), sample_links(1))
  expect disk.write_count == writes_before + 1
  expect disk.sectors == disk_with(sample_links(1), sample_links(1)).sectors
}

test "an interrupted repair doesn't make a rejected table look sound" {
  var disk = disk_with(sample_links(1), sample_links(2))
  flip_bit(edit disk, :first, 0)
  disk.eject_after(each(0..3))
  expect repair(edit disk, three_sectors, :second, sample_links(2)) fails :ejected
  expect chosen_links(disk) == sample_links(2)
}
