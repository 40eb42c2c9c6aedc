// Why a sector that's sealed by winding its CRC back passes the check. A CRC's register is linear,
// so it's enough that each entry of `rewinds` is right, and the build checks those one by one.
part of seal

spec fn after_word(register: u32) -> u32 { Crc.shift_bits(register, polynomial, 32) }

fn step_bit(register: u32) -> u32 { (register >> 1) ^ (polynomial *% (register & 1)) }

fn step_word(register: u32) -> u32 {
  claim result == after_word(register)

  var later = register
  for done in 0..32 {
    invariant later == Crc.shift_bits(register, polynomial, done)

    later = step_bit(later)
  }

  later
}

fn undoes_each_byte(tables: [[u32; 256]; seal_size]) -> Bool {
  claim if result { rewinds_each_byte(tables) }

  for at in 0..seal_size {
    for byte in 0..256 {
      if step_word(tables[at][byte]) != u32(byte) << (8 * at) { return false }
    }
  }

  true
}

spec fn rewinds_each_byte(tables: [[u32; 256]; seal_size]) -> Bool {
  every at in 0..seal_size {
    every byte in 0..256 { after_word(tables[at][byte]) == u32(byte) << (8 * at) }
  }
}

const are_rewinds_right: Bool = undoes_each_byte(rewinds)
const is_residue_right: Bool = step_word(~u32(0)) == ~residue

proof fn rewinding_is_undone(register: u32, earlier: u32) {
  require earlier
    == rewinds[0][register & 0xff]
      ^ rewinds[1][register >> 8 & 0xff]
      ^ rewinds[2][register >> 16 & 0xff]
      ^ rewinds[3][register >> 24 & 0xff]
  claim after_word(earlier) == register

  prove are_rewinds_right
}

// Feeding in four bytes is like adding their word to the register, and then feeding in zeros.
proof fn last_word_is_added(sector: Sector, start: u32) {
  spec before = Crc.register_after(start, polynomial, sector, sector_seal_at)

  claim Crc.register_after(start, polynomial, sector, sector_size)
    == after_word(before ^ sector.load_le32(sector_seal_at))

  word = sector.load_le32(sector_seal_at)
  r1 = Crc.register_after(start, polynomial, sector, 509)
  r2 = Crc.register_after(start, polynomial, sector, 510)
  r3 = Crc.register_after(start, polynomial, sector, 511)
  low_byte_is_fed(before, word)
  low_byte_is_fed(r1, word >> 8)
  low_byte_is_fed(r2, word >> 16)
  low_byte_is_fed(r3, word >> 24)
  prove Crc.shift_bits(before ^ word, polynomial, 8) == r1 ^ (word >> 8)
  prove Crc.shift_bits(r1 ^ (word >> 8), polynomial, 8) == r2 ^ (word >> 16)
  prove Crc.shift_bits(r2 ^ (word >> 16), polynomial, 8) == r3 ^ (word >> 24)
  crc.shift_bits_add(before ^ word, polynomial, 8, 8)
  crc.shift_bits_add(before ^ word, polynomial, 16, 8)
  crc.shift_bits_add(before ^ word, polynomial, 24, 8)
}

proof fn low_byte_is_fed(register: u32, word: u32) {
  claim Crc.shift_bits(register ^ word, polynomial, 8)
    == Crc.shift_bits(register ^ u32(u8.wrap(word)), polynomial, 8) ^ (word >> 8)
}

proof fn leaves_residue(unsealed: Sector, sealed: Sector, position: u32, earlier: u32) {
  require every at in 0..sector_seal_at { sealed[at] == unsealed[at] }
  require unsealed.load_le32(sector_seal_at) == 0, sealed.load_le32(sector_seal_at) == ~earlier
  require after_word(earlier) == ~crc32_of(position, unsealed)
  claim is_sound_sector(sealed, position)

  before = Crc.register_after(~position, polynomial, unsealed, sector_seal_at)
  same_start(unsealed, sealed, ~position, sector_seal_at)
  last_word_is_added(unsealed, ~position)
  prove is_residue_right
  prove after_word(before) == after_word(earlier)
  prove ~earlier == earlier ^ ~u32(0)
  crc.shift_bits_xor(earlier, ~u32(0), polynomial, 32)
  crc.shift_bits_xor(before, ~earlier, polynomial, 32)
  prove after_word(~earlier) == after_word(earlier) ^ ~residue
  prove after_word(before ^ ~earlier) == after_word(earlier) ^ (after_word(earlier) ^ ~residue)
  prove after_word(before ^ ~earlier) == ~residue
}

proof fn same_start(a: [u8], b: [u8], start: u32, count: Int) {
  require 0 <= count <= min(a.size, b.size), every at in 0..count { a[at] == b[at] }
  claim Crc.register_after(start, polynomial, a, count)
    == Crc.register_after(start, polynomial, b, count)

  if count > 0 { same_start(a, b, start, count - 1) }
}
