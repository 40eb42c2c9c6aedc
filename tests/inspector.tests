// Reads a disk's bytes in the slow and obvious way, and forges them. It's written from the layout
// in README.md, and shares no code with the package.
import crc
import typewriter { Disk }

// Stands for no owner, or no cluster.
pub const nothing = 0xffff_ffff

pub data RawEntry { slot: Int, name: Text, first: Int }
pub data Inspector { disk: Disk, cluster_count: Int }

pub fn Inspector.table_size(self) -> Int { @cluster_count.ceil_div(63) }

// The first table is twin 0, and the second is twin 1.
pub fn Inspector.table_sector(self, twin: Int, cluster: Int) -> Int {
  1 + twin * @table_size() + cluster / 63
}

pub fn Inspector.directory_sector(self, slot: Int) -> Int { 1 + 2 * @table_size() + slot / 8 }

pub fn Inspector.owner(self, cluster: Int) -> Int {
  @disk.sectors[@table_sector(0, cluster)].load_le32(cluster % 63 * 8)
}

pub fn Inspector.next(self, cluster: Int) -> Int {
  @disk.sectors[@table_sector(0, cluster)].load_le32(cluster % 63 * 8 + 4)
}

pub fn Inspector.entries(self) -> List<RawEntry> {
  var entries = List<RawEntry>()
  for slot in 0..@cluster_count.round_up(8) {
    record = @disk.sectors[@directory_sector(slot)][slot % 8 * 64..][..64]
    if record[0] > 0 {
      name = record[1..][..record[0]].utf8_lossy()
      entries.push(RawEntry { slot, name, first: record.load_le32(48) })
    }
  }

  entries
}

// The clusters in use that can be reached from this one, up to the first that repeats.
pub fn Inspector.reachable(self, first: Int) -> List<Int> {
  var chain = List<Int>(), cluster = first
  while cluster < @cluster_count and @owner(cluster) != nothing and not chain.has(cluster) {
    chain.push(cluster)
    cluster = @next(cluster)
  }

  chain
}

// Returns what's wrong with the disk, judged as a mount has to leave it.
pub fn Inspector.faults(self) -> List<Text> {
  var faults = List<Text>()
  for index in 0..@table_size() {
    sector = @disk.sectors[1 + index]
    if sector != @disk.sectors[1 + @table_size() + index] { faults.push("twins differ at {index}") }
    if sector.load_le32(508) != crc.crc32(u32(index), sector[..508]) {
      faults.push("bad checksum at {index}")
    }
  }

  var holders = List.filled(@cluster_count, 0)
  for entry in @entries() {
    chain = @reachable(entry.first)
    end = if chain.last() is some(last) { @next(last) } else { entry.first }
    if end != nothing { faults.push("{entry.name} doesn't end properly") }
    for cluster in chain {
      holders[cluster] += 1
      if @owner(cluster) != entry.slot { faults.push("cluster {cluster} names the wrong owner") }
    }
  }

  for cluster, count in holders {
    if @owner(cluster) != nothing and count != 1 {
      faults.push("cluster {cluster} belongs to {count} letters")
    }
  }

  faults
}

pub fn faults_of(disk: Disk, cluster_count: Int) -> List<Text> {
  Inspector { disk, cluster_count }.faults()
}

// A forgery has a good checksum, and a forged link is in both tables, so only the sweep can tell.
pub fn Inspector.forge_next(edit self, cluster: Int, next: Int) { @forge_link(cluster, 4, next) }

pub fn Inspector.forge_owner(edit self, cluster: Int, owner: Int) { @forge_link(cluster, 0, owner) }

fn Inspector.forge_link(edit self, cluster: Int, offset: Int, value: Int) {
  for twin in 0..2 {
    var sector = copy @disk.sectors[@table_sector(twin, cluster)]
    sector.store_le32(cluster % 63 * 8 + offset, u32(value))
    sector.store_le32(508, crc.crc32(u32(cluster / 63), sector[..508]))
    @disk.write(@table_sector(twin, cluster), sector)
  }
}

pub fn Inspector.forge_first(edit self, slot: Int, first: Int) {
  @forge_entry(slot, 48, u32(first).le_bytes())
}

pub fn Inspector.forge_entry(edit self, slot: Int, offset: Int, bytes: [u8]) {
  var sector = copy @disk.sectors[@directory_sector(slot)]
  at = slot % 8 * 64
  sector[at + offset..][..bytes.size].copy_from(bytes)
  sector.store_le32(at + 60, crc.crc32(u32(slot), sector[at..at + 60]))
  @disk.write(@directory_sector(slot), sector)
}

// Flips the first bit of a cluster.
pub fn Inspector.flip_text_bit(edit self, cluster: Int) {
  number = @directory_sector(@cluster_count.round_up(8)) + 2 * cluster
  var sector = copy @disk.sectors[number]
  sector[0] ^= 1
  @disk.write(number, sector)
}

// This leaves the entry's checksum as it was.
pub fn Inspector.flip_entry_bit(edit self, slot: Int, bit: Int) {
  var sector = copy @disk.sectors[@directory_sector(slot)]
  sector[slot % 8 * 64 + bit / 8] ^= u8(1) << (bit % 8)
  @disk.write(@directory_sector(slot), sector)
}
