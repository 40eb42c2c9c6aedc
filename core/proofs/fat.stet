// How a table sector's links follow from its bytes.
part of fat

pub proof fn word_has_halves(sector: Sector, place: Int) {
  require 0 <= place < 63
  claim u32.wrap(word_in(sector, place)) == sector.load_le32(place * 8)
  claim word_in(sector, place) >> 32 == sector.load_le32(place * 8 + 4)

  unfold word_in(sector, place)
}

// A link depends on its own eight bytes alone.
pub proof fn word_is_kept(earlier: Sector, later: Sector, place: Int) {
  require 0 <= place < 63
  claim (word_in(later, place) == word_in(earlier, place))
    == every at in place * 8..place * 8 + 8 { later[at] == earlier[at] }

  unfold word_in(earlier, place)
  unfold word_in(later, place)
  loads_same(later, place * 8, earlier, place * 8)
}

pub proof fn words_make_sector(one: Sector, other: Sector) {
  require every place in 0..63 { word_in(one, place) == word_in(other, place) }
  require one.load_le32(504) == other.load_le32(504), one.load_le32(508) == other.load_le32(508)
  claim one == other

  prove every at in 0..504 { one[at] == other[at] } by { word_is_kept(one, other, at / 8) }
  prove every at in 504..508 { one[at] == other[at] }
  prove every at in 508..512 { one[at] == other[at] }
}

pub proof fn one_word_changes(earlier: Sector, later: Sector, place: Int) {
  require 0 <= place < 63
  require every at in 0..512 { place * 8 <= at < place * 8 + 8 or later[at] == earlier[at] }
  claim word_in(later, place) == later.load_le64(place * 8)
  claim later.load_le32(504) == earlier.load_le32(504)
  claim every other in 0..63 {
    other == place or word_in(later, other) == word_in(earlier, other)
  } by {
    word_is_kept(earlier, later, other)
  }

  unfold word_in(later, place)
}

pub proof fn words_are_kept(earlier: Sector, later: Sector) {
  require every at in 0..504 { later[at] == earlier[at] }
  claim every place in 0..63 { word_in(later, place) == word_in(earlier, place) } by {
    word_is_kept(earlier, later, place)
  }
}

const no_link: Link? = none

// After one pass a sector is as it's wanted or is unsound, and after two it's as it's wanted.
spec fn has_had(passes: Int, table: [Sector], wanted: (Size, Sector)) -> Bool {
  (index, sector) = wanted
  index < table.size
    and (passes == 0
      or table[index] == sector
      or (passes == 1 and not is_sound_sector(table[index], u32.wrap(index))))
}
