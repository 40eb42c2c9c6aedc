// How the directory's slots follow from its sectors.
part of directory

proof fn record_is_read(disk: Disk, layout: Layout, slot: Slot) {
  require layout.fits(disk), slot < layout.slot_count()
  claim contents_on(disk, layout)[slot] == contents_in(record_at(disk, layout, slot), slot)
}

proof fn one_record_changes(earlier: [Sector], later: [Sector], slot: Int) {
  require 0 <= slot < earlier.size * 8, later.size == earlier.size
  require later == earlier.with_item_at(slot / 8, later[slot / 8])
  require every at in 0..512 {
    at / 64 == slot % 8 or later[slot / 8][at] == earlier[slot / 8][at]
  }

  claim contents_of(later)
    == contents_of(earlier).with_item_at(slot, contents_in(record_in(later[slot / 8], slot), slot))
}

spec fn is_vacant_in(sector: Sector, slot: Int) -> Bool {
  slot >= 0 and contents_in(record_in(sector, slot), slot) is :vacant
}
