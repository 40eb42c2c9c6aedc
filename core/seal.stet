// The checksum that ends each table sector and each directory entry.
import crc
import ./disk { Sector, sector_size }

pub const seal_size = 4
pub const sector_seal_at = sector_size - seal_size

// The CRC-32 of any bytes followed by their own CRC-32. A whole sector is quicker to check than
// most of one, since the CRC takes its bytes in large blocks.
const residue: u32 = 0x2144_df1c

// The checksum starts from the record's position, so a record in the wrong place isn't sound.
fn checksum(record: [u8], position: u32) -> u32 {
  require record.size >= seal_size

  crc.crc32(position, record[..record.size - seal_size])
}

pub fn seal(edit record: [u8], position: u32) {
  require record.size >= seal_size

  record.store_le32(record.size - seal_size, checksum(record, position))
}

pub fn is_sealed(record: [u8], position: u32) -> Bool {
  require record.size >= seal_size

  record.load_le32(record.size - seal_size) == checksum(record, position)
}

pub fn seal_sector(edit sector: Sector, position: u32) { seal(edit sector, position) }

pub fn is_sector_sealed(sector: Sector, position: u32) -> Bool {
  crc.crc32(position, sector) == residue
}
