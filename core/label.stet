// The label says that a disk has been formatted, so that a mount never "repairs" anything else.
// It's kept in the first sector and the last, and either copy is enough.
import ./disk { Disk, Sector, blank_sector }
import ./layout { Layout, Twin }

const signature = "TYPEWRITER DISK 1"

// The disk's size is in the label because the whole layout depends on it.
fn encode(layout: Layout) -> Sector {
  var sector = blank_sector
  sector[..signature.size].copy_from(signature.bytes)
  sector.store_le32(32, u32(layout.sector_count))
  sector
}

fn has_copy(disk: Disk, layout: Layout, twin: Twin) -> Bool {
  disk.sectors[layout.label_sector(twin)] == encode(layout)
}

pub fn is_present(disk: Disk, layout: Layout) -> Bool {
  has_copy(disk, layout, :first) or has_copy(disk, layout, :second)
}

// Writes each copy that's missing.
pub fn restore(edit disk: Disk, layout: Layout) {
  for twin in Twin.all {
    if not has_copy(disk, layout, twin) { disk.write(layout.label_sector(twin), encode(layout)) }
  }
}

pub fn erase(edit disk: Disk, layout: Layout) {
  for twin in Twin.all { disk.write(layout.label_sector(twin), blank_sector) }
}
