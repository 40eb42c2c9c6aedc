// The checksum that ends each table sector and each directory entry.
import crc

pub const seal_size = 4

// The checksum starts from the record's position, so a record in the wrong place isn't sound.
fn checksum(record: [u8], position: u32) -> u32 {
  require record.size >= seal_size

  crc.crc32(position, record[..record.size - seal_size])
}

pub fn seal(edit record: [u8], position: u32) {
  require record.size >= seal_size

  record.store_le32(record.size - seal_size, checksum(record, position))
}

pub fn is_sealed(record: [u8], position: u32) -> Bool {
  require record.size >= seal_size

  record.load_le32(record.size - seal_size) == checksum(record, position)
}
