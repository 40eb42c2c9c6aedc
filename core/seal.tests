test "a sector is sealed and checked as any other record is" (noise: List<u8>, position: u32) {
  var sector: Sector = [0; sector_size]
  for at, byte in noise { sector[(sector_size - 1 + at * 37) % sector_size] = byte }
  expect is_sector_sealed(sector, position) == is_sealed(sector, position)

  var plain = copy sector
  seal(edit plain, position)
  seal_sector(edit sector, position)
  expect sector == plain and is_sector_sealed(sector, position)
}
