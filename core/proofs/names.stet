// What the table's proofs need to know about hashes, cells and words.
part of names

spec fn hash_for(title: Title) -> u64 {
  opaque
  if title.name.size > 46 { 0 } else { hash_of(title) }
}

spec fn tag_for(hash: u64) -> u64 {
  opaque

  claim 0 < result < 1 << 20

  hash >> 44 | 1
}

spec fn home_of(hash: u64, bucket_count: Int) -> Int {
  opaque

  claim if bucket_count > 0 { 0 <= result < bucket_count }

  if 0 < bucket_count <= 1 << 56 { hash & u64(bucket_count - 1) } else { 0 }
}

spec fn tag_in(cell: Cell) -> u64 { cell >> 44 }

spec fn is_cell_for(cell: Cell, hash: u64, slot: Slot) -> Bool {
  tag_in(cell) == tag_for(hash) and slot_in(cell) == slot
}

proof fn words_cover_name(a: [u8], b: [u8]) {
  require a.size == b.size, 8 <= a.size <= 48
  claim if every number in 0..6 { word_of(a, number) == word_of(b, number) } { a == b }
}
