// How the directory's slots follow from its sectors.
part of directory

proof fn record_is_read(disk: Disk, layout: Layout, slot: Slot) {
  require layout.fits(disk), slot < layout.slot_count()
  claim contents_on(disk, layout)[slot] == contents_in(record_at(disk, layout, slot), slot)

  sectors = layout.sectors_in(disk, :directory)
  unfold contents_of(sectors)
  prove record_at(disk, layout, slot) == record_in(sectors[slot / 8], slot)
}

proof fn one_record_changes(earlier: [Sector], later: [Sector], slot: Int) {
  require 0 <= slot < earlier.size * 8, later.size == earlier.size
  require later == earlier.with_item_at(slot / 8, later[slot / 8])
  require every at in 0..512 {
    at / 64 == slot % 8 or later[slot / 8][at] == earlier[slot / 8][at]
  }

  claim contents_of(later)
    == contents_of(earlier).with_item_at(slot, contents_in(record_in(later[slot / 8], slot), slot))

  unfold contents_of(earlier)
  unfold contents_of(later)
  prove every other in 0..earlier.size * 8 {
    other == slot or record_in(later[other / 8], other) == record_in(earlier[other / 8], other)
  }
}

spec fn is_vacant_in(sector: Sector, slot: Int) -> Bool {
  slot >= 0 and contents_in(record_in(sector, slot), slot) is :vacant
}
