// How a table sector's links follow from its bytes.
part of fat

pub proof fn word_has_halves(sector: Sector, place: Int) {
  require 0 <= place < 63
  claim u32.wrap(word_in(sector, place)) == sector.load_le32(place * 8)
  claim word_in(sector, place) >> 32 == sector.load_le32(place * 8 + 4)
}

// A link depends on its own eight bytes alone.
pub proof fn word_is_kept(earlier: Sector, later: Sector, place: Int) {
  require 0 <= place < 63
  claim (word_in(later, place) == word_in(earlier, place))
    == every at in place * 8..place * 8 + 8 { later[at] == earlier[at] }
}

pub proof fn words_make_sector(one: Sector, other: Sector) {
  require every place in 0..63 { word_in(one, place) == word_in(other, place) }
  require one.load_le32(504) == other.load_le32(504), one.load_le32(508) == other.load_le32(508)
  claim one == other

  prove every at in 0..504 { one[at] == other[at] } by { word_is_kept(one, other, at / 8) }
}

pub proof fn one_word_changes(earlier: Sector, later: Sector, place: Int) {
  require 0 <= place < 63
  require every at in 0..512 { place * 8 <= at < place * 8 + 8 or later[at] == earlier[at] }
  claim word_in(later, place) == later.load_le64(place * 8)
  claim later.load_le32(504) == earlier.load_le32(504)
  claim every other in 0..63 {
    other == place or word_in(later, other) == word_in(earlier, other)
  }
}

pub proof fn words_are_kept(earlier: Sector, later: Sector) {
  require every at in 0..504 { later[at] == earlier[at] }
  claim every place in 0..63 { word_in(later, place) == word_in(earlier, place) }
}

const no_link: Link? = none

// Whether each sector is as it was, or as one of the repairs has it.
spec fn has_only(repairs: [Repair], was: [Sector], now: [Sector]) -> Bool {
  opaque
  now.size == was.size and every index, sector in now {
    sector == was[index]
      or any at in 0..repairs.size { repairs[at].0 == index and repairs[at].1 == sector }
  }
}

// Whether each repair has had this many passes, and the first `count` one more. After one pass a
// sector is as it's wanted or is unsound, and after two it's as it's wanted.
spec fn have_had(passes: Int, count: Int, repairs: [Repair], table: [Sector]) -> Bool {
  opaque
  every at, (index, sector) in repairs {
    had = if at < count { passes + 1 } else { passes }
    had == 0
      or (index < table.size
        and (table[index] == sector
          or (had == 1 and not is_sound_sector(table[index], u32.wrap(index)))))
  }
}

proof fn one_repair_is_tried(
  repairs: [Repair],
  was: [Sector],
  earlier: [Sector],
  now: [Sector],
  pass: Int,
  at: Int,
) {
  spec index = repairs[at].0

  require 0 <= at < repairs.size,
    0 <= pass < 2,
    are_in_order(repairs, earlier.size),
    index < earlier.size
  require has_only(repairs, was, earlier), have_had(pass, at, repairs, earlier)
  require now == earlier.with_item_at(index, repairs[at].1)
    or (now == earlier
      and (earlier[index] == repairs[at].1
        or is_sound_sector(earlier[index], u32.wrap(index)) != (pass == 0)))

  claim has_only(repairs, was, now) and have_had(pass, at + 1, repairs, now)
}

proof fn some_repairs_move_toward(
  links: [Link?],
  repairs: [Repair],
  layout: Layout,
  earlier: Disk,
  later: Disk,
) {
  require links.size == layout.cluster_count, layout.changes_only_tables(earlier, later)
  require are_repairs(
    repairs,
    table_on(earlier, layout, :first),
    table_on(earlier, layout, :second),
    links,
  )
  require has_only(repairs, table_on(earlier, layout, :first), table_on(later, layout, :first))
  claim moves_toward(links, layout, earlier, later)

  prove every cluster, link in links_on(later, layout) {
    link == links[cluster] or link == links_on(earlier, layout)[cluster]
  }
}

proof fn all_repairs_make_tables_hold(
  links: [Link?],
  repairs: [Repair],
  layout: Layout,
  earlier: Disk,
  disk: Disk,
) {
  require links.size == layout.cluster_count
  require are_repairs(
    repairs,
    table_on(earlier, layout, :first),
    table_on(earlier, layout, :second),
    links,
  )
  require every twin: Twin {
    has_only(repairs, table_on(earlier, layout, twin), table_on(disk, layout, twin))
      and have_had(2, 0, repairs, table_on(disk, layout, twin))
  }

  claim tables_hold(links, disk, layout)
}
