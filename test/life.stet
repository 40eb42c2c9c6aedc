// Times the working life of one disk: it's formatted and filled to 85%, and then takes 200,000
// saves and as many reads. Every 200th save is ejected, and the disk is then mounted and listed.
//
// It fails unless the answers and the disk's bytes are those that the untuned package gave.
import crc
import random { Rng }
import typewriter { Disk, Drive, cluster_size, sector_size, sectors_for }

const cluster_count = 60_000
const letter_count = 6000
const save_count = 200_000
const saves_per_ejection = 200
const max_text_size = 16 * 1024

const expected =
  "read 7802554350339621315, listed 5998978, reclaimed 2573, 8714779 writes, disk 863550805"

data Differs { expected: Text }

// Each text is a piece of `prose`. `names` has the letters that are on the disk.
type Owner { rng: Rng, prose: List<u8>, names: List<Text> = [], names_made: Int = 0 }

fn Owner.new_name(edit self) -> Text {
  size = @rng.between(10, 40)
  @names_made += 1
  var name = ""
  for _ in 0..size - 6 { name.push(u8('a' + @rng.below(26))) }
  name + @names_made.zero_pad(6)
}

fn Owner.new_text(edit self) -> (Int, Int) {
  start = @rng.below(@prose.size - max_text_size)
  (start, start + @rng.between(200, max_text_size))
}

// Picks a letter to save over. One time in twenty it's deleted, and gets a new name.
fn Owner.pick_to_save(edit self, edit drive: Drive) -> Int {
  letter = @rng.below(@names.size)
  if @rng.below(20) == 0 {
    drive.delete(@names[letter]) catch :not_found {}
    @names[letter] = @new_name()
  }

  letter
}

// A save writes the text and the entry, and up to a sector of each table for each cluster that it
// takes or frees. One that needs fewer writes than were drawn is pulled out as it finishes.
fn most_writes(size: Size) -> Int {
  size.ceil_div(sector_size) + 1 + 4 * size.ceil_div(cluster_size)
}

fn main() {
  var rng = random.new(1)
  prose = rng.bytes(256 * 1024)
  var owner = Owner { rng, prose }
  start = Clock.monotonic()

  var drive = Drive.new(Disk.blank(sectors_for(cluster_count)))
  drive.format()
  _ = drive.mount()
  for _ in 0..letter_count {
    name = owner.new_name()
    (from, to) = owner.new_text()
    drive.save(name, owner.prose[from..to])
    owner.names.push(name)
  }

  filled = Clock.monotonic()
  var digest: u64 = 0, listed = 0, reclaimed = 0, mounting = 0s, listing = 0s
  for number in 1..=save_count {
    letter = owner.pick_to_save(edit drive)
    (from, to) = owner.new_text()
    name = owner.names[letter]
    text = owner.prose[from..to]
    if number % saves_per_ejection != 0 {
      drive.save(name, text)
    } else {
      drive.eject_after(owner.rng.below(most_writes(text.size)))
      drive.save(name, text) catch :ejected {}
      ejected = Clock.monotonic()
      drive.reinsert()
      reclaimed += drive.mount().reclaimed_clusters
      mounted = Clock.monotonic()
      listed += drive.list().size
      mounting += mounted - ejected
      listing += Clock.monotonic() - mounted
    }

    // A letter is missing if it got a new name, and that save was ejected.
    read = drive.read(owner.names[owner.rng.below(letter_count)]) catch :not_found { continue }
    digest = digest *% 31 +% read.load_le64(read.size - 8)
  }

  end = Clock.monotonic()
  Log.line("fill {filled - start}, saves and reads {end - filled - mounting - listing}")
  Log.line("mounts {mounting}, lists {listing}, in all {end - start}")

  answers = "read {digest}, listed {listed}, reclaimed {reclaimed}, {summary_of(drive.disk)}"
  Console.print(answers)
  if answers != expected { fail Differs { expected } }
}

// A sector's own CRC-32 would hide its bytes from another CRC-32, so this uses CRC-32C.
fn summary_of(disk: Disk) -> Text {
  var checksum: u32 = 0
  for sector in disk.sectors { checksum = crc.crc32c(checksum, sector) }
  "{disk.write_count} writes, disk {checksum}"
}
