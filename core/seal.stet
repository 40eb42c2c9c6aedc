// The checksum that ends each table sector and each directory entry.
part proofs/seal

import crc { Crc, crc32_of }
import ./disk { Sector, sector_size }

pub const seal_size = 4
pub const sector_seal_at = sector_size - seal_size

// The CRC-32 of any bytes followed by their own CRC-32. A whole sector is quicker to check than
// most of one, since the CRC takes its bytes in large blocks.
const residue: u32 = 0x2144_df1c

// The checksum starts from the record's position, so a record in the wrong place isn't sound.
fn checksum(record: [u8], position: u32) -> u32 {
  require record.size >= seal_size

  crc.crc32(position, record[..record.size - seal_size])
}

pub fn seal(edit record: [u8], position: u32) {
  require record.size >= seal_size

  claim has_seal(record, position)
  claim every at in 0..record.size - seal_size { record[at] == (old record)[at] }

  record.store_le32(record.size - seal_size, checksum(record, position))
}

pub fn is_sealed(record: [u8], position: u32) -> Bool {
  require record.size >= seal_size

  claim result == has_seal(record, position)

  record.load_le32(record.size - seal_size) == checksum(record, position)
}

// The CRC is taken over the whole sector, with zeros for its seal, and then wound back over those.
pub fn seal_sector(edit sector: Sector, position: u32) {
  claim is_sound_sector(sector, position)
  claim every at in 0..sector_seal_at { sector[at] == (old sector)[at] }

  sector.store_le32(sector_seal_at, 0)
  spec unsealed = sector
  register = ~crc.crc32(position, sector)
  var earlier: u32 = 0
  for at in 0..seal_size { earlier ^= rewinds[at][register >> (8 * at) & 0xff] }
  sector.store_le32(sector_seal_at, ~earlier)
  proof rewinding_is_undone(register, earlier)
  proof leaves_residue(unsealed, sector, position, earlier)
}

// What each byte of the CRC's register adds to what the register was four zero bytes earlier.
const rewinds = rewind_tables()
const polynomial: u32 = 0xedb8_8320

fn rewind_tables() -> [[u32; 256]; seal_size] {
  var tables = [[u32(0); 256]; seal_size]
  for at, edit table in tables {
    for byte, edit register in table {
      register = u32(byte) << (8 * at)
      for _ in 0..32 {
        register = if register >> 31 == 1 {
          (register ^ polynomial) <<% 1 | 1
        } else {
          register << 1
        }
      }
    }
  }

  tables
}

pub fn is_sector_sealed(sector: Sector, position: u32) -> Bool {
  claim result == is_sound_sector(sector, position)

  crc.crc32(position, sector) == residue
}

// Whether the record ends with the CRC-32 of the rest of it.
pub spec fn has_seal(record: [u8], position: u32) -> Bool {
  opaque
  record.size >= 4
    and record.load_le32(record.size - 4) == crc32_of(position, record[..record.size - 4])
}

pub spec fn is_sound_sector(sector: Sector, position: u32) -> Bool {
  opaque
  crc32_of(position, sector) == residue
}
