// The whole file system, written in the slow and obvious way. The package has to give the same
// answers and make the same writes in the same order, so this shares nothing with it but the Disk.
import crc
import typewriter { Damage, Disk, Listing, MountReport, Problem, TableChoice }

const nothing = 0xffff_ffff

type Sector = [u8; 512]
data Link { owner: Int = nothing, next: Int = nothing }
pub type Status = ordinary | discarded | leaving

data Entry {
  name: Text,
  first: Int,
  size: Int,
  checksum: u32?,
  damage: Damage? = none,
  status: Status = :ordinary,
}

// `free` and `vacant` are stacks of clusters and of slots.
pub type PlainDrive {
  pub disk: Disk,
  cluster_count: Int,
  is_mounted: Bool = false,
  links: List<Link> = [],
  entries: List<Entry?> = [],
  free: List<Int> = [],
  vacant: List<Int> = [],
}

pub fn PlainDrive.new(take disk: Disk, cluster_count: Int) -> PlainDrive {
  var drive = PlainDrive { disk, cluster_count }
  drive.reinsert()
  drive
}

pub fn PlainDrive.reinsert(edit self) {
  @disk.reinsert()
  @is_mounted = false
}

pub fn PlainDrive.format(edit self) fails Problem {
  @is_mounted = false
  for number in @label_sectors() { @disk.write(number, [0; 512]) }
  @links = List.filled(@cluster_count, Link {})
  @repair_tables([0, 1])
  for first in 0..@slot_count() by 8 {
    var sector: Sector = [0; 512]
    for slot in first..first + 8 { sector[slot % 8 * 64..][..64].copy_from(encode(none, slot)) }
    @disk.write(@entry_sector(first), sector)
  }

  @restore_labels()
}

pub fn PlainDrive.save(edit self, name: Str, text: [u8]) fails Problem {
  @check_mounted()
  if not (1 <= name.size <= 46) { fail :bad_name }
  if text.size > @free.size * 1024 { fail :disk_full }
  slot = @find(name) else @vacant.pop() else fail :directory_full
  replaced = @entries[slot]?.first else nothing
  entry = @write_text(slot, name, text)
  @write_entry(slot, entry)
  @release(replaced)
}

pub fn PlainDrive.revise(edit self, name: Str, text: [u8]) fails Problem {
  @check_mounted()
  outgoing = @find(name) else {
    @save(name, text)
    return
  }

  if @reads(name) and @read(name) == text { return }
  if not @reads(name) and @reads(name, :discarded) { fail :damaged }
  displaced = @find(name, :discarded)
  room = @free.size + @links.count(link => link.owner == displaced)
  if text.size > room * 1024 { fail :disk_full }
  if text.size > @free.size * 1024 { @delete(name, :discarded) }
  slot = @find(name, :discarded) else @vacant.pop() else fail :directory_full
  replaced = @entries[slot]?.first else nothing
  entry = @write_text(slot, name, text)
  @write_status(outgoing, :leaving)
  @write_entry(slot, entry)
  @write_status(outgoing, :discarded)
  @release(replaced)
}

// Puts a text in a new chain, and returns the entry for it.
fn PlainDrive.write_text(edit self, slot: Int, name: Str, text: [u8]) -> Entry {
  chain = @free.split_off(@free.size - text.size.ceil_div(1024)).reversed()
  for at, cluster in chain {
    @links[cluster] = Link { owner: slot, next: chain.get(at + 1) else nothing }
  }

  for at, piece in text.chunks(512) {
    var sector: Sector = [0; 512]
    sector[..piece.size].copy_from(piece)
    @disk.write(@data_sector(chain[at / 2]) + at % 2, sector)
  }

  @write_links(chain)
  first = chain.first() else nothing
  Entry { name, first, size: text.size, checksum: crc.crc32(0, text) }
}

pub fn PlainDrive.delete(edit self, name: Str, status: Status = :ordinary) fails Problem {
  first = @entry_of(name, status).first
  slot = @find(name, status) else fail :not_found
  @write_entry(slot, none)
  @vacant.push(slot)
  @release(first)
}

pub fn PlainDrive.discard(edit self, name: Str) fails Problem {
  @check_mounted()
  slot = @find(name) else fail :not_found
  if not @reads(name) and @reads(name, :discarded) { fail :damaged }
  if @find(name, :discarded) is not none { @delete(name, :discarded) }
  @write_status(slot, :discarded)
}

pub fn PlainDrive.restore(edit self, name: Str) fails Problem {
  @check_mounted()
  incoming = @find(name, :discarded) else fail :not_found
  outgoing = @find(name)
  if outgoing is some(slot) { @write_status(slot, :leaving) }
  @write_status(incoming, :ordinary)
  if outgoing is some(slot) { @write_status(slot, :discarded) }
}

pub fn PlainDrive.rename(edit self, name: Str, new_name: Str) fails Problem {
  @check_mounted()
  if @find(name) is none { fail :not_found }
  if not (1 <= new_name.size <= 46) { fail :bad_name }
  if new_name == name { return }
  statuses = [Status.discarded, Status.ordinary].filter(status => @find(name, status) is not none)
  if statuses.any(status => @find(new_name, status) is not none) { fail :name_taken }
  for slot in statuses.filter_map(status => @find(name, status)) {
    @write_entry(slot, @entries[slot].map(entry => Entry { ..entry, name: new_name }))
  }
}

pub fn PlainDrive.salvage(self, name: Str, status: Status = :ordinary) -> List<u8> fails Problem {
  entry = @entry_of(name, status)
  var text = List<u8>()
  for cluster in @reachable(entry.first) {
    for part in 0..2 { text.extend(@disk.sectors[@data_sector(cluster) + part]) }
  }

  text.truncate(entry.size)
  text
}

pub fn PlainDrive.read(self, name: Str, status: Status = :ordinary) -> List<u8> fails Problem {
  entry = @entry_of(name, status)
  text = @salvage(name, status)
  if text.size != entry.size or crc.crc32(0, text) != entry.checksum { fail :damaged }
  text
}

fn PlainDrive.reads(self, name: Str, status: Status = :ordinary) -> Bool {
  _ = @read(name, status) catch _ { return false }
  true
}

pub fn PlainDrive.list(self, status: Status = :ordinary) -> List<Listing> fails Problem {
  @check_mounted()
  @entries
    .filter(entry => entry?.status == status)
    .filter_map(entry => entry.map(e => Listing { name: e.name, size: e.size, damage: e.damage }))
    .sorted_by(listing => listing.name[..])
}

pub fn PlainDrive.free_clusters(self) -> Size fails Problem {
  @check_mounted()
  @free.size
}

pub fn PlainDrive.mount(edit self) -> MountReport fails Problem {
  if @disk.is_ejected() { fail :ejected }
  @is_mounted = false
  if @label_sectors().all(number => @disk.sectors[number] == [0; 512]) { fail :unformatted }
  if not @label_sectors().any(number => @disk.sectors[number] == @label()) { fail :bad_label }
  @restore_labels()

  table_used: TableChoice = if @is_table_sound(0) {
    :first
  } else if @is_table_sound(1) {
    :second
  } else {
    :pieced_together
  }

  twins = if table_used == :second { [1, 0] } else { [0, 1] }
  @links = List.filled_by(@cluster_count, cluster => @read_link(twins, cluster))
  @settle()
  var lost_slots = List<Int>()
  for slot in @read_entries() {
    if @links.any(link => link.owner == slot) { @rescue(slot) } else { lost_slots.push(slot) }
  }

  reach = @entries.map(entry => @reachable(entry?.first else nothing))
  var swept = List.filled(@cluster_count, Link {}), emptied = List<Int>()
  for slot, found in copy @entries {
    entry = found else continue
    length = entry.size.ceil_div(1024)
    own = reach[slot].find_where(cluster => @links[cluster].owner != slot) else reach[slot].size
    chain = reach[slot][..min(own, length)]
    for at, cluster in chain {
      swept[cluster] = Link { owner: slot, next: chain.get(at + 1) else nothing }
    }

    end = if chain.last() is some(last) { @links[last].next } else { entry.first }
    var damage = entry.damage
    if damage is none and (chain.size < length or end != nothing) { damage = :broken_chain }
    for other, clusters in reach {
      if other != slot and clusters.any(cluster => reach[slot].has(cluster)) {
        damage = :cross_linked
      }
    }

    if damage != entry.damage { @write_entry(slot, Entry { ..entry, damage }) }
    if chain.is_empty() and entry.first != nothing { emptied.push(slot) }
  }

  for slot in emptied {
    @write_entry(slot, @entries[slot].map(entry => Entry { ..entry, first: nothing }))
  }

  reclaimed_clusters =
    @links.count(link => link.owner != nothing) - swept.count(link => link.owner != nothing)
  @links = swept
  @repair_tables(twins)
  for slot in lost_slots { @write_entry(slot, none) }

  @free =
    numbers_below(@cluster_count).filter(cluster => @links[cluster].owner == nothing).reversed()
  @vacant = numbers_below(@slot_count()).filter(slot => @entries[slot] is none).reversed()
  @is_mounted = true
  damaged = @list().filter(listing => listing.damage is not none)
  MountReport { table_used, reclaimed_clusters, damaged, lost_entries: lost_slots.size }
}

fn PlainDrive.settle(edit self) {
  _ = @read_entries()
  for slot, found in copy @entries {
    if found is some(entry) and entry.status == :leaving {
      @write_status(slot, if @find(entry.name) is none { :ordinary } else { :discarded })
    }
  }
}

fn PlainDrive.rescue(edit self, slot: Int) {
  own = numbers_below(@cluster_count).filter(cluster => @links[cluster].owner == slot)
  first = own.first_where(cluster => own.all(other => @links[other].next != cluster)) else own[0]
  reach = @reachable(first)
  length = reach.find_where(cluster => not own.has(cluster)) else reach.size

  var name = "rescued-{slot}", suffix = 2
  while @find(name) is not none {
    name = "rescued-{slot}-{suffix}"
    suffix += 1
  }

  @write_entry(slot, Entry {
    name,
    first,
    size: length * 1024,
    checksum: none,
    damage: :lost_entry,
  })
}

fn numbers_below(count: Int) -> List<Int> { List.filled_by(count, number => number) }

fn PlainDrive.check_mounted(self) fails Problem {
  if @disk.is_ejected() { fail :ejected }
  if not @is_mounted { fail :not_mounted }
}

fn PlainDrive.table_size(self) -> Int { @cluster_count.ceil_div(63) }
fn PlainDrive.slot_count(self) -> Int { @cluster_count.round_up(8) }
fn PlainDrive.table_sector(self, twin: Int, index: Int) -> Int { 1 + twin * @table_size() + index }
fn PlainDrive.entry_sector(self, slot: Int) -> Int { 1 + 2 * @table_size() + slot / 8 }
fn PlainDrive.data_sector(self, cluster: Int) -> Int { @entry_sector(@slot_count()) + 2 * cluster }
fn PlainDrive.label_sectors(self) -> [Int; 2] { [0, @disk.sectors.size - 1] }

fn PlainDrive.label(self) -> Sector {
  var sector: Sector = [0; 512]
  sector[..17].copy_from("TYPEWRITER DISK 1")
  sector.store_le32(32, u32(@disk.sectors.size))
  sector
}

fn PlainDrive.restore_labels(edit self) {
  for number in @label_sectors() {
    if @disk.sectors[number] != @label() { @disk.write(number, @label()) }
  }
}

// The clusters in use that can be reached from this one, up to the first that repeats.
fn PlainDrive.reachable(self, first: Int) -> List<Int> {
  var chain = List<Int>(), cluster = first
  while cluster < @cluster_count and @links[cluster].owner != nothing and not chain.has(cluster) {
    chain.push(cluster)
    cluster = @links[cluster].next
  }

  chain
}

fn PlainDrive.release(edit self, first: Int) {
  chain = @reachable(first)
  for cluster in chain { @links[cluster] = Link {} }
  @free.extend(chain.reversed())
  @write_links(chain)
}

fn PlainDrive.is_sound(self, twin: Int, index: Int) -> Bool {
  sector = @disk.sectors[@table_sector(twin, index)]
  sector.load_le32(508) == crc.crc32(u32(index), sector[..508])
}

fn PlainDrive.is_table_sound(self, twin: Int) -> Bool {
  numbers_below(@table_size()).all(index => @is_sound(twin, index))
}

fn PlainDrive.read_link(self, twins: [Int], cluster: Int) -> Link {
  twin = twins.first_where(twin => @is_sound(twin, cluster / 63)) else return Link {}
  bytes = @disk.sectors[@table_sector(twin, cluster / 63)][cluster % 63 * 8..]
  Link { owner: bytes.load_le32(0), next: bytes.load_le32(4) }
}

fn PlainDrive.encode_links(self, index: Int) -> Sector {
  var sector: Sector = [0; 512]
  for at, link in @links[index * 63..].first_items(63) {
    sector.store_le32(at * 8, u32(link.owner))
    sector.store_le32(at * 8 + 4, u32(link.next))
  }

  sector.store_le32(508, crc.crc32(u32(index), sector[..508]))
  sector
}

fn PlainDrive.write_links(edit self, chain: [Int]) {
  for twin in 0..2 {
    for index in 0..@table_size() {
      if chain.any(cluster => cluster / 63 == index) {
        @disk.write(@table_sector(twin, index), @encode_links(index))
      }
    }
  }
}

fn PlainDrive.repair_tables(edit self, twins: [Int]) {
  for twin in twins {
    for is_sound in [true, false] {
      for index in 0..@table_size() {
        number = @table_sector(twin, index)
        if @is_sound(twin, index) == is_sound and @disk.sectors[number] != @encode_links(index) {
          @disk.write(number, @encode_links(index))
        }
      }
    }
  }
}

fn PlainDrive.find(self, name: Str, status: Status = :ordinary) -> Int? {
  @entries.find_where(entry => entry?.name == name and entry?.status == status)
}

fn PlainDrive.entry_of(self, name: Str, status: Status) -> Entry fails Problem {
  @check_mounted()
  @entries[@find(name, status) else fail :not_found] else fail :not_found
}

// For each code, the damage and whether the letter was rescued.
const codes: [(Damage?, Bool); 5] = [
  (none, false),
  (:cross_linked, false),
  (:broken_chain, false),
  (:lost_entry, true),
  (:cross_linked, true),
]

fn encode(entry: Entry?, slot: Int) -> [u8; 64] {
  var record = [u8(0); 64]
  if entry is some(letter) {
    record[0] = u8(letter.name.size)
    record[1..][..letter.name.size].copy_from(letter.name)
    code = codes.find((letter.damage, letter.checksum is none))
    record[47] = u8(code else panic("every damage has a code")) + u8(16 * Int(letter.status))
    record.store_le32(48, u32(letter.first))
    record.store_le32(52, u32(letter.size))
    record.store_le32(56, letter.checksum else 0)
  }

  record.store_le32(60, crc.crc32(u32(slot), record[..60]))
  record
}

fn PlainDrive.write_entry(edit self, slot: Int, take entry: Entry?) {
  var sector = copy @disk.sectors[@entry_sector(slot)]
  sector[slot % 8 * 64..][..64].copy_from(encode(entry, slot))
  @disk.write(@entry_sector(slot), sector)
  @entries[slot] = entry
}

fn PlainDrive.write_status(edit self, slot: Int, status: Status) {
  @write_entry(slot, @entries[slot].map(entry => Entry { ..entry, status }))
}

// Returns the slots that are unreadable or repeat a name.
fn PlainDrive.read_entries(edit self) -> List<Int> {
  var lost_slots = List<Int>()
  @entries = List<Entry?>.filled(@slot_count(), none)
  for slot in 0..@slot_count() {
    record = copy @disk.sectors[@entry_sector(slot)][slot % 8 * 64..][..64]
    is_sealed = record.load_le32(60) == crc.crc32(u32(slot), record[..60])
    if is_sealed and record[0] == 0 { continue }
    if is_sealed
        and record[0] <= 46
        and record[47] % 16 < codes.size
        and Status.all.get(record[47] / 16) is some(status)
        and record[1..][..record[0]].utf8() is some(name)
        and (status == :leaving or @find(name, status) is none) {
      (damage, is_rescued) = codes[record[47] % 16]
      @entries[slot] = Entry {
        name,
        first: record.load_le32(48),
        size: record.load_le32(52),
        checksum: if is_rescued { none } else { record.load_le32(56) },
        damage,
        status,
      }
    } else {
      lost_slots.push(slot)
    }
  }

  lost_slots
}
