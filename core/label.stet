// The label says that a disk has been formatted, so that a mount never "repairs" anything else.
// It's kept in the first sector and the last, and either copy is enough.
import ./disk { Disk, Sector, blank_sector }
import ./layout { Area, Layout, Twin }
import ./problem { Problem }

const signature = "TYPEWRITER DISK 1"

// The disk's size is in the label because the whole layout depends on it.
fn encode(layout: Layout) -> Sector {
  claim never panics
  claim result[0] != 0  // So a blank sector is never a label.

  var sector = blank_sector
  sector[..signature.size].copy_from(signature.bytes)
  sector.store_le32(32, u32(layout.sector_count))
  sector
}

fn has_copy(disk: Disk, layout: Layout, twin: Twin) -> Bool {
  proved require layout.fits(disk)
  claim never panics

  disk.sectors[layout.label_sector(twin)] == encode(layout)
}

// Refuses a disk that has neither copy. A caller may format one that's :unformatted, so that's only
// said if both copies' sectors are blank.
pub fn check(disk: Disk, layout: Layout) fails Problem {
  proved require layout.fits(disk)
  claim if is_labeled(disk, layout) {
    succeeds
  } else if has_blank_ends(disk) {
    fails :unformatted
  } else {
    fails :bad_label
  }

  if has_copy(disk, layout, :first) or has_copy(disk, layout, :second) { return }
  if is_blank(disk, layout, :first) and is_blank(disk, layout, :second) { fail :unformatted }
  fail :bad_label
}

fn is_blank(disk: Disk, layout: Layout, twin: Twin) -> Bool {
  disk.sectors[layout.label_sector(twin)] == blank_sector
}

// Writes each copy that's missing.
pub fn write_missing(edit disk: Disk, layout: Layout) fails Problem {
  proved require layout.fits(disk)
  claim fails or disk.is_still_in(old disk)
  claim layout.changes_only_labels(old disk, disk)
  claim if fails { fails :ejected and disk.is_ejected() }
  claim if succeeds or is_labeled(old disk, layout) { is_labeled(disk, layout) }
  claim if has_spoiled_label(disk, layout) { has_spoiled_label(old disk, layout) }

  write_if_missing(edit disk, layout, :first)
  write_if_missing(edit disk, layout, :second)
}

fn write_if_missing(edit disk: Disk, layout: Layout, twin: Twin) fails Problem {
  spec area = if twin == :first { Area.first_label } else { Area.second_label }

  proved require layout.fits(disk)
  claim fails or disk.is_still_in(old disk)
  claim layout.changes_only(old disk, disk, area)
  claim if succeeds {
    is_labeled(disk, layout)
  } else {
    fails :ejected and disk.is_ejected() and disk.sectors == old disk.sectors
  }

  claim if has_spoiled_label(disk, layout) { has_spoiled_label(old disk, layout) }

  if has_copy(disk, layout, twin) { return }
  disk.write(layout.label_sector(twin), encode(layout))
}

pub fn erase(edit disk: Disk, layout: Layout) fails Problem {
  proved require layout.fits(disk)
  claim fails or disk.is_still_in(old disk)
  claim layout.changes_only_labels(old disk, disk)
  claim if fails { fails :ejected and disk.is_ejected() }
  claim if is_labeled(disk, layout) { fails and is_labeled(old disk, layout) }
  claim if has_spoiled_label(disk, layout) { has_spoiled_label(old disk, layout) }

  disk.write(layout.label_sector(:first), blank_sector)
  disk.write(layout.label_sector(:second), blank_sector)
}

pub spec fn is_labeled(disk: Disk, layout: Layout) -> Bool {
  layout.sectors_in(disk, :first_label)[0] == encode(layout)
    or layout.sectors_in(disk, :second_label)[0] == encode(layout)
}

pub spec fn has_blank_ends(disk: Disk) -> Bool {
  disk.sectors[0] == [0; 512] and disk.sectors[disk.sectors.size - 1] == [0; 512]
}

// Whether the first or the last sector is neither a right label nor blank.
pub spec fn has_spoiled_label(disk: Disk, layout: Layout) -> Bool {
  is_spoiled(layout.sectors_in(disk, :first_label)[0], layout)
    or is_spoiled(layout.sectors_in(disk, :second_label)[0], layout)
}

spec fn is_spoiled(sector: Sector, layout: Layout) -> Bool {
  sector != encode(layout) and sector != blank_sector
}
