// The disks of 2,880 sectors that several files' tests start from, and ways to damage them and to
// see what became of the letter called bank.
import typewriter { Drive, Problem }
import ./helpers { formatted_drive }
import ./inspector { Inspector }

pub const cluster_count = 1333
pub const original = "b".repeat(2500)
pub const tax = "t".repeat(1024)

// Their slots are 0 to 3. Aunt has cluster 0, bank has 1 to 3, and tax has 4.
pub const letters: List<(Text, Text)> = [
  ("aunt", "Dear Aunt"),
  ("bank", original),
  ("note", ""),
  ("tax", tax),
]

// Its tables start at sectors 1 and 23, and its directory at 45.
pub fn empty_drive() -> Drive {
  var drive = formatted_drive(2880)
  _ = drive.mount()
  drive
}

pub fn four_letters() -> Drive {
  var drive = empty_drive()
  for (name, text) in letters { drive.save(name, text) }
  drive
}

// The mistake has slot 4 and cluster 5.
pub fn with_mistake() -> Drive {
  var drive = four_letters()
  drive.revise("bank", "Oops")
  drive
}

// The draft has slot 0 and cluster 0, and the letter has slot 1 and cluster 1.
pub fn with_draft() -> Drive {
  var drive = empty_drive()
  drive.save("bank", "one")
  drive.revise("bank", "two")
  drive
}

// The disk is copied by way of a new drive, so it can be written even if it was ejected.
pub fn forger_of(drive: Drive) -> Inspector {
  Inspector { disk: Drive.new(drive.disk).disk, cluster_count }
}

// Flips a bit of this slot's entry, and puts the disk in a new drive, which has yet to mount it.
pub fn with_bad_entry(drive: Drive, slot: Int, bit: Int = 0) -> Drive {
  var forger = forger_of(drive)
  forger.flip_entry_bit(slot, bit)
  Drive.new(forger.disk)
}

// What bank reads, what the discarded bank reads, and the free clusters.
pub type Triple = (Text?, Text?, Int)

// Stands in a triple for a read that fails with :damaged.
pub const damaged = "(damaged)"

pub fn bank_on(drive: Drive) -> Triple {
  letter = reading(() => drive.read("bank"))
  (letter, reading(() => drive.read_discarded("bank")), drive.free_clusters())
}

fn reading(call: fn() -> List<u8> fails Problem) -> Text? {
  some(call().utf8_lossy()) catch problem {
    match problem {
      :not_found => none
      :damaged => damaged
      else => fail problem
    }
  }
}
