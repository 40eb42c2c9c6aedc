// A hash table from titles to slots. It holds no names, since those are in the directory.
//
// A lookup reads one bucket, which is one cache line. A name whose bucket is full goes in a Map, so
// names that were made to collide cost no more than a Map would.
part proofs/names

import masks
import ./directory { Contents, Title, contents_on, entry_at }
import ./disk { Disk }
import ./fat { nothing }
import ./layout { Cluster, Layout, Slot }

const bucket_size = 8

// Slots and clusters fit in this many bits on the largest disk.
const field_bits = 22
const field_mask: u64 = (1 << field_bits) - 1

// From the top: a tag from the name's hash, the first cluster, and the slot. An empty cell is 0.
type Cell = u64
type Bucket = [Cell; bucket_size]

// `filed` is what the table stands for: the title that each slot was added under. `crowded` has a
// Map for each place.
pub type Names {
  buckets: List<Bucket>,
  crowded: [Map<List<u8>, Slot>; 2],
  pub readonly filed: ProofOnly<Filed> = proof_only(Filed()),
}

pub type Filed = SpecMap<Slot, Title>

// Makes an empty table that has room for at least this many names.
pub fn Names.new(room: Size) -> Names {
  claim result.is_valid() and every slot: Slot { not result.filed.has(slot) }

  bucket_count = 1 << u64(room * 2 / bucket_size).bit_width()
  Names { buckets: List.filled(bucket_count, [0; bucket_size]), crowded: [Map(), Map()] }
}

// More names than this would often crowd a bucket.
pub fn Names.room(self) -> Size { @buckets.size * bucket_size / 2 }

// A title, with its hash.
pub type Key { pub readonly title: Title, hash: u64 }

const multipliers: [u64; 6] = [
  0xa076_1d64_78bd_642f, 0xe703_7ed1_a0b4_28db, 0x8ebc_6af0_9c88_c6e3,
  0x5899_65cc_7537_4cc3, 0x1d8e_4e27_c47d_124f, 0x9e37_79b9_7f4a_7c15,
]

// Six words cover the longest name. In a shorter one they overlap, which saves a branch on its
// size.
inline fn word_of(name: [u8], number: Int) -> u64 { name.load_le64(min(number * 8, name.size - 8)) }

fn mix(word: u64, multiplier: u64) -> u64 { word.mul_high(multiplier) ^ (word *% multiplier) }

pub fn Key.of(title: Title) -> Key {
  claim result.title == title and result.is_right()

  Key { title, hash: hash_of(title) }
}

inline fn hash_of(title: Title) -> u64 {
  claim never panics
  claim terminates

  name = title.name
  var sum = u64(name.size * 2 + Int(title.place))
  if name.size < 8 {
    sum +%= mix(name.load_le64_padded(), multipliers[0])
  } else {
    for number in 0..6 { sum +%= mix(word_of(name, number), multipliers[number]) }
  }

  mix(sum, multipliers[5])
}

fn are_same(a: [u8], b: [u8]) -> Bool {
  claim result == (a == b)

  if a.size != b.size or not (8 <= a.size <= 48) { return a == b }
  var difference: u64 = 0
  for number in 0..6 {
    invariant (difference == 0) == every done in 0..number { word_of(a, done) == word_of(b, done) }

    difference |= word_of(a, number) ^ word_of(b, number)
  }

  proof words_cover_name(a, b)
  difference == 0
}

fn Key.tag(self) -> u64 {
  claim result == tag_for(@hash)

  @hash >> (2 * field_bits) | 1
}

fn Key.cell(self, slot: Slot, first: Cluster?) -> Cell {
  claim if slot < 1 << field_bits { tag_in(result) == tag_for(@hash) and slot_in(result) == slot }

  @tag() << (2 * field_bits) | (u64(first else nothing) & field_mask) << field_bits | u64(slot)
}

fn slot_in(cell: Cell) -> Slot { u32(cell & field_mask) }

fn Names.home(self, key: Key) -> Size {
  proved require @buckets.size > 0
  claim never panics
  claim result == home_of(key.hash, @buckets.size)

  Int(key.hash & u64(@buckets.size - 1))
}

// Has a bit for each cell of the bucket that has this tag.
inline fn cells_tagged(bucket: Bucket, tag: u64) -> u64 {
  claim every at in 0..64 {
    has_bit(result, at) == (at < bucket_size and tag_in(bucket[at]) == tag)
  }

  var mask: u64 = 0
  for at in 0..bucket_size { mask |= u64(bucket[at] >> (2 * field_bits) == tag) << at }

  mask
}

// Starts to fetch the bucket, and returns at once.
pub fn Names.prefetch(self, key: Key) {
  proved require @is_valid()
  claim never panics

  @buckets.prefetch(@home(key))
}

// Where the letter probably is, known without waiting for the directory. It's only for prefetching.
pub fn Names.guess(self, layout: Layout, key: Key) -> (Slot, Cluster)? {
  proved require @is_valid()
  claim never panics
  claim if result is some((slot, first)) { @filed.has(slot) and first < layout.cluster_count }

  bucket = @buckets[@home(key)]
  mask = cells_tagged(bucket, key.tag())
  if mask == 0 { return none }
  cell = bucket[masks.first_set_bit(mask)]
  first = u32(cell >> field_bits & field_mask)

  // An empty letter has no first cluster, and a damaged one's may have been off the disk.
  if first < layout.cluster_count { (slot_in(cell), first) } else { none }
}

pub fn Names.find(self, disk: Disk, layout: Layout, key: Key) -> Slot? {
  proved require @is_valid(),
    key.is_right(),
    layout.fits(disk),
    are_in(@filed, contents_on(disk, layout))
  claim terminates
  claim if result is some(slot) {
    @filed.get(slot) == key.title
  } else {
    not has_title(@filed, key.title)
  }

  bucket = @buckets[@home(key)]
  var mask = cells_tagged(bucket, key.tag())
  while mask != 0 {
    invariant every at in 0..64 {
      if has_bit(mask, at) { at < bucket_size and tag_in(bucket[at]) != 0 }
    }

    invariant every at in 0..bucket_size {
      has_bit(mask, at) or tag_in(bucket[at]) == 0 or @filed.get(slot_in(bucket[at])) != key.title
    }

    decreases mask

    slot = slot_in(bucket[masks.first_set_bit(mask)])
    title = directory.title_at(disk, layout, slot)
    if title.place == key.title.place and are_same(title.name, key.title.name) { return slot }
    mask = masks.clear_first_set_bit(mask)
  }

  @crowded[Int(key.title.place)].get(key.title.name)
}

// Adds a name that isn't in the table.
pub fn Names.add(edit self, key: Key, slot: Slot, first: Cluster?) {
  proved require @is_valid(), key.is_right(), key.title.name.size <= 46, slot < 1 << field_bits
  proved require not @filed.has(slot), not has_title(@filed, key.title)
  claim @is_valid() and @filed == (old @filed).with_entry(slot, key.title)

  home = @home(key)
  empty = cells_tagged(@buckets[home], 0)
  if empty == 0 {
    @crowded[Int(key.title.place)][key.title.name] = slot
  } else {
    @buckets[home][masks.first_set_bit(empty)] = key.cell(slot, first)
  }

  @filed = proof_only(@filed.with_entry(slot, key.title))
}

// Updates what `guess` says of a name that's in the table.
pub fn Names.set_first(edit self, key: Key, slot: Slot, first: Cluster?) {
  proved require @is_valid(), key.is_right(), @filed.get(slot) == key.title
  claim @is_valid() and @filed == old @filed

  _ = @replace_cell(key, slot, key.cell(slot, first))
}

pub fn Names.remove(edit self, key: Key, slot: Slot) {
  proved require @is_valid(), key.is_right(), @filed.get(slot) == key.title
  claim @is_valid() and @filed == (old @filed).without(slot)

  if not @replace_cell(key, slot, 0) { @crowded[Int(key.title.place)].swap_remove(key.title.name) }
  @filed = proof_only(@filed.without(slot))
}

fn Names.replace_cell(edit self, key: Key, slot: Slot, new_cell: Cell) -> Bool {
  spec number = home_of(key.hash, old @buckets.size)
  spec was = (old @buckets)[number]

  proved require @buckets.size > 0
  claim identical(@crowded, old @crowded) and identical(@filed, old @filed)
  claim if result {
    any at in 0..bucket_size {
      is_cell_for(was[at], key.hash, slot)
        and @buckets.size == old @buckets.size
        and (every other in 0..@buckets.size {
          other == number or @buckets[other] == (old @buckets)[other]
        })
        and every other in 0..bucket_size {
          @buckets[number][other] == if other == at { new_cell } else { was[other] }
        }
    }
  } else {
    @buckets == old @buckets and every cell in was { not is_cell_for(cell, key.hash, slot) }
  }

  home = @home(key)
  edit bucket = @buckets[home]
  var mask = cells_tagged(bucket, key.tag())
  while mask != 0 {
    invariant every at in 0..64 {
      if has_bit(mask, at) { at < bucket_size and tag_in(was[at]) == tag_for(key.hash) }
    }

    invariant every at in 0..bucket_size {
      has_bit(mask, at) or not is_cell_for(was[at], key.hash, slot)
    }

    edit cell = bucket[masks.first_set_bit(mask)]
    if slot_in(cell) == slot {
      cell = new_cell
      return true
    }

    mask = masks.clear_first_set_bit(mask)
  }

  false
}

// The claims above are written in these terms.

pub spec fn has_title(filed: Filed, title: Title) -> Bool {
  any slot: Slot { filed.get(slot) == title }
}

// Whether each of these slots holds a letter of the title that it's filed under.
pub spec fn are_in(filed: Filed, contents: [Contents]) -> Bool {
  every slot: Slot {
    if filed.get(slot) is some(title) {
      entry_at(contents, slot) is some(entry) and entry.title == title
    }
  }
}

pub spec fn have_one_slot_each(filed: Filed) -> Bool {
  every one: Slot {
    every other: Slot {
      one == other or not filed.has(one) or filed.get(one) != filed.get(other)
    }
  }
}

// A name that's too long to be filed is never found, whatever its hash.
pub spec fn Key.is_right(self) -> Bool { @title.name.size > 46 or @hash == hash_for(@title) }

spec fn Names.crowded_slot(self, title: Title) -> Slot? {
  @crowded[Int(title.place)].get(title.name)
}

// Whether each filed title has one cell in its bucket or is crowded out, and there's nothing else.
pub spec fn Names.is_valid(self) -> Bool {
  opaque

  claim if result { have_one_slot_each(@filed) }

  @buckets.size > 0
    and have_one_slot_each(@filed)
    and (every number, bucket in @buckets {
      every at in 0..bucket_size {
        tag_in(bucket[at]) == 0
          or (@filed.get(slot_in(bucket[at])) is some(title)
            and tag_in(bucket[at]) == tag_for(hash_for(title))
            and number == home_of(hash_for(title), @buckets.size)
            and @crowded_slot(title) is none
            and every other in 0..bucket_size {
              other == at
                or tag_in(bucket[other]) == 0
                or slot_in(bucket[other]) != slot_in(bucket[at])
            })
      }
    })
    and (every title: Title {
      if @crowded_slot(title) is some(slot) { @filed.get(slot) == title }
    })
    and every slot: Slot {
      if @filed.get(slot) is some(title) {
        title.name.size <= 46
          and slot < 1 << field_bits
          and (@crowded_slot(title) is not none or any at in 0..bucket_size {
            is_cell_for(
              @buckets[home_of(hash_for(title), @buckets.size)][at],
              hash_for(title),
              slot,
            )
          })
      }
    }
}
