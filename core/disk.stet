// A simulated disk, which can be made to pop out of its drive between any two writes.
import ./problem { Problem }

pub const sector_size = 512

// The smallest disk has room for one cluster. The largest is 4 GiB, since a letter's size is stored
// in 32 bits.
pub type SectorCount = Int where 7 <= it <= 1 << 23
pub type Sector = [u8; sector_size]

pub const blank_sector: Sector = [0; sector_size]

type Latch = shut | opens_after(Size) | open

pub type Disk {
  pub readonly sectors: List<Sector>,
  pub readonly write_count: Size = 0,
  latch: Latch = :shut,
} where 7 <= sectors.size <= 1 << 23

pub fn Disk.blank(sector_count: SectorCount) -> Disk {
  Disk { sectors: List.filled(sector_count, blank_sector) }
}

// Makes a disk from its bytes, as `image` returns them.
pub fn Disk.of_image(image: [u8]) -> Disk fails Problem {
  if image.size % sector_size != 0 { fail :bad_image }
  sector_count = SectorCount.of(image.size / sector_size) else fail :bad_image

  var sectors = List.filled(sector_count, blank_sector)
  for number, edit sector in sectors {
    sector[..].copy_from(image[number * sector_size..(number + 1) * sector_size])
  }

  Disk { sectors }
}

pub fn Disk.image(self) -> List<u8> {
  var image = List<u8>()
  for sector in @sectors { image.extend(sector) }
  image
}

pub fn Disk.is_ejected(self) -> Bool { @latch is :open }

// Lets this many more writes through, and ejects the disk just before the one after them.
pub fn Disk.eject_after(edit self, writes: Size) {
  if not @is_ejected() { @latch = :opens_after(writes) }
}

pub fn Disk.eject(edit self) { @latch = :open }

// Pushes the disk back in, and calls off any ejection that's still to come.
pub fn Disk.reinsert(edit self) { @latch = :shut }

pub fn Disk.write(edit self, number: Size, sector: Sector) fails Problem {
  require number < @sectors.size

  // A sector is written whole or not at all, and no other sector changes.
  claim @sectors.size == old @sectors.size
  claim @sectors[number] == if succeeds { sector } else { (old @sectors)[number] }
  claim every other in 0..@sectors.size {
    other == number or @sectors[other] == (old @sectors)[other]
  }

  claim fails == @is_ejected()

  @rewrite(number, (edit stored) => { stored = sector })
}

// One write, which changes the sector where it lies, to save copying it out and back.
internal inline fn Disk.rewrite(edit self, number: Size, change: fn(edit Sector)) fails Problem {
  // The change is made whole or not at all, and no other sector changes.
  claim @differs_only_in(old self, number, number + 1)
  claim if fails { @sectors == old @sectors }
  claim fails == @is_ejected()

  match @latch {
    :shut => {}
    :opens_after(writes) if writes > 0 => @latch = :opens_after(writes - 1)
    :opens_after(_) | :open => {
      @latch = :open
      fail :ejected
    }
  }

  change(edit @sectors[number])
  @count_write()
}

// This could only overflow after 2^56 writes.
inline fn Disk.count_write(edit self) { @write_count += 1 }

// Whether it's in the drive, with no ejection to come.
pub spec fn Disk.stays_in(self) -> Bool { @latch is :shut }

pub spec fn Disk.is_still_in(self, earlier: Disk) -> Bool {
  earlier.is_ejected() or not @is_ejected()
}

// Writes never bring on an ejection that wasn't set up, and never undo one.
pub spec fn Disk.follows(self, earlier: Disk) -> Bool {
  @sectors.size == earlier.sectors.size
    and @stays_in() == earlier.stays_in()
    and (@is_ejected() or not earlier.is_ejected())
}

// Whether every sector outside this range is as it was.
pub spec fn Disk.differs_only_in(self, earlier: Disk, from: Int, to: Int) -> Bool {
  @follows(earlier) and every number in 0..@sectors.size {
    from <= number < to or @sectors[number] == earlier.sectors[number]
  }
}
