// A hash table from names to slots. It holds no names, since those are in the directory.
//
// A lookup reads one bucket, which is one cache line. A name whose bucket is full goes in a Map, so
// names that were made to collide cost no more than a Map would.
import masks
import ./directory
import ./disk { Disk }
import ./fat { nothing }
import ./layout { Cluster, Layout, Slot }

const bucket_size = 8

// Slots and clusters fit in this many bits on the largest disk.
const field_bits = 22
const field_mask: u64 = (1 << field_bits) - 1

// From the top: a tag from the name's hash, the first cluster, and the slot. An empty cell is 0.
type Cell = u64
type Bucket = [Cell; bucket_size]

pub type Names { buckets: List<Bucket>, crowded: Map<List<u8>, Slot> }

// Makes an empty table that has room for at least this many names.
pub fn Names.new(room: Size) -> Names {
  bucket_count = 1 << u64(room * 2 / bucket_size).bit_width()
  Names { buckets: List.filled(bucket_count, [0; bucket_size]), crowded: Map() }
}

// More names than this would often crowd a bucket.
pub fn Names.room(self) -> Size { @buckets.size * bucket_size / 2 }

// A name, with its hash.
pub type Key { pub readonly name: [u8], hash: u64 }

const multipliers: [u64; 6] = [
  0xa076_1d64_78bd_642f, 0xe703_7ed1_a0b4_28db, 0x8ebc_6af0_9c88_c6e3,
  0x5899_65cc_7537_4cc3, 0x1d8e_4e27_c47d_124f, 0x9e37_79b9_7f4a_7c15,
]

// Six words cover the longest name. In a shorter one they overlap, which saves a branch on its
// size.
inline fn word_of(name: [u8], number: Int) -> u64 { name.load_le64(min(number * 8, name.size - 8)) }

fn mix(word: u64, multiplier: u64) -> u64 { word.mul_high(multiplier) ^ (word *% multiplier) }

pub fn Key.of(name: [u8]) -> Key {
  var sum = u64(name.size)
  if name.size < 8 {
    sum +%= mix(name.load_le64_padded(), multipliers[0])
  } else {
    for number in 0..6 { sum +%= mix(word_of(name, number), multipliers[number]) }
  }

  Key { name, hash: mix(sum, multipliers[5]) }
}

fn are_same(a: [u8], b: [u8]) -> Bool {
  if a.size != b.size or not (8 <= a.size <= 48) { return a == b }
  var difference: u64 = 0
  for number in 0..6 { difference |= word_of(a, number) ^ word_of(b, number) }
  difference == 0
}

fn Key.tag(self) -> u64 { @hash >> (2 * field_bits) | 1 }

fn Key.cell(self, slot: Slot, first: Cluster?) -> Cell {
  @tag() << (2 * field_bits) | (u64(first else nothing) & field_mask) << field_bits | u64(slot)
}

fn slot_in(cell: Cell) -> Slot { u32(cell & field_mask) }

fn Names.home(self, key: Key) -> Size { Int(key.hash & u64(@buckets.size - 1)) }

// Has a bit for each cell of the bucket that has this tag.
inline fn cells_tagged(bucket: Bucket, tag: u64) -> u64 {
  var mask: u64 = 0
  for at in 0..bucket_size { mask |= u64(bucket[at] >> (2 * field_bits) == tag) << at }
  mask
}

// Starts to fetch the bucket, and returns at once.
pub fn Names.prefetch(self, key: Key) { @buckets.prefetch(@home(key)) }

// Where the letter probably is, known without waiting for the directory. It's only for prefetching.
pub fn Names.guess(self, layout: Layout, key: Key) -> (Slot, Cluster)? {
  bucket = @buckets[@home(key)]
  mask = cells_tagged(bucket, key.tag())
  if mask == 0 { return none }
  cell = bucket[masks.first_set_bit(mask)]
  first = u32(cell >> field_bits & field_mask)

  // An empty letter has no first cluster, and a damaged one's may have been off the disk.
  if first < layout.cluster_count { (slot_in(cell), first) } else { none }
}

pub fn Names.find(self, disk: Disk, layout: Layout, key: Key) -> Slot? {
  bucket = @buckets[@home(key)]
  var mask = cells_tagged(bucket, key.tag())
  while mask != 0 {
    slot = slot_in(bucket[masks.first_set_bit(mask)])
    if are_same(directory.name_at(disk, layout, slot), key.name) { return slot }
    mask = masks.clear_first_set_bit(mask)
  }

  @crowded.get(key.name)
}

// Adds a name that isn't in the table.
pub fn Names.add(edit self, key: Key, slot: Slot, first: Cluster?) {
  home = @home(key)
  empty = cells_tagged(@buckets[home], 0)
  if empty == 0 {
    @crowded[key.name] = slot
  } else {
    @buckets[home][masks.first_set_bit(empty)] = key.cell(slot, first)
  }
}

// Updates what `guess` says of a name that's in the table.
pub fn Names.set_first(edit self, key: Key, slot: Slot, first: Cluster?) {
  _ = @replace_cell(key, slot, key.cell(slot, first))
}

pub fn Names.remove(edit self, key: Key, slot: Slot) {
  if not @replace_cell(key, slot, 0) { @crowded.swap_remove(key.name) }
}

fn Names.replace_cell(edit self, key: Key, slot: Slot, new_cell: Cell) -> Bool {
  home = @home(key)
  edit bucket = @buckets[home]
  var mask = cells_tagged(bucket, key.tag())
  while mask != 0 {
    edit cell = bucket[masks.first_set_bit(mask)]
    if slot_in(cell) == slot {
      cell = new_cell
      return true
    }

    mask = masks.clear_first_set_bit(mask)
  }

  false
}
