// Discarded letters: what they hold on to, and what becomes of them in ejections and damage.
import typewriter { Drive, Listing, MountReport, Problem }
import ./fixtures {
  Triple, bank_on, cluster_count, forger_of, four_letters, letters, original, tax, with_bad_entry,
  with_mistake,
}
import ./helpers { ejected_at_each_write, mounted_drive, recover, remount }
import ./inspector { nothing }

type Call = discard | revise | restore | purge

fn make(edit drive: Drive, call: Call, name: Str = "bank") {
  match call {
    :discard => drive.discard(name)
    :revise => drive.revise(name, "Third")
    :restore => drive.restore(name)
    :purge => drive.purge(name)
  }
}

test "a discarded letter is only in the wastebasket, in any drive, until it's restored" {
  var drive = four_letters()
  drive.discard("bank")
  if each(false, true) {
    writes = drive.disk.write_count
    drive = Drive.new(drive.disk)
    expect drive.mount() == MountReport {} and drive.disk.write_count == writes
  }

  expect bank_on(drive) == (none, original, 1328)
  expect drive.list().map(letter => letter.name) == ["aunt", "note", "tax"]
  expect drive.wastebasket() == [Listing { name: "bank", size: 2500 }]
  expect drive.salvage("bank") fails :not_found

  drive.restore("bank")
  expect drive.restore("bank") fails :not_found
  expect drive.purge("bank") fails :not_found
  expect bank_on(drive) == (original, none, 1328)
}

test "saves and deletes leave the wastebasket alone" {
  var drive = four_letters()
  drive.discard("bank")
  for text in ["New", "Newer"] { drive.save("bank", text) }
  expect bank_on(drive) == ("Newer", original, 1327)
  drive.delete("bank")
  expect drive.delete("bank") fails :not_found
  expect drive.discard("bank") fails :not_found
  expect bank_on(drive) == (none, original, 1328)

  // With no letter to replace, a revise is just a save.
  expect drive.revise("bank", "x".repeat(1328 * 1024 + 1)) fails :disk_full
  drive.revise("bank", "Again")
  expect bank_on(drive) == ("Again", original, 1327)
}

test "a revise can be taken back, and so can that, until it's displaced or purged" {
  var drive = with_mistake()
  expect bank_on(drive) == ("Oops", original, 1327)
  drive.restore("bank")
  expect bank_on(drive) == (original, "Oops", 1327)
  drive.restore("bank")
  expect bank_on(drive) == ("Oops", original, 1327)
  drive.revise("bank", "Third")
  expect bank_on(drive) == ("Third", "Oops", 1329)
  drive.purge("bank")
  expect bank_on(drive) == ("Third", none, 1330)
}

test "on a full disk, a revise has just the clusters that it displaces" {
  var drive = with_mistake()
  drive.save("big", "x".repeat(1_358_848))
  for _ in 0..2 { drive.restore("bank") }
  drive.discard("tax")
  writes = drive.disk.write_count
  expect drive.revise("aunt", "x") fails :disk_full
  expect drive.save("bank", "x") fails :disk_full
  expect drive.revise("bank", "x".repeat(3073)) fails :disk_full
  expect drive.disk.write_count == writes and bank_on(drive) == ("Oops", original, 0)

  drive.revise("bank", "x".repeat(3072))
  expect bank_on(drive) == ("x".repeat(3072), "Oops", 0)
}

test "in a full directory, a revise has just the slot that it displaces" {
  var drive = mounted_drive(2)
  for name in "a b c d e f g".words() { drive.save(name, "") }
  drive.revise("a", "x")
  writes = drive.disk.write_count
  drive.revise("b", "")  // That's its text already.
  expect drive.revise("b", "x") fails :directory_full
  expect drive.save("h", "") fails :directory_full
  expect drive.revise("b", "x".repeat(1025)) fails :disk_full
  expect drive.revise("", "x") fails :bad_name
  expect drive.disk.write_count == writes

  drive.revise("a", "")
  drive.restore("a")
  drive.discard("b")
  expect drive.read("a") == "x" and drive.wastebasket().map(letter => letter.name) == ["a", "b"]
  drive.purge("b")
  drive.save("h", "")
}

test "a damaged letter that's displaced makes room only for the clusters that it has" {
  var forger = forger_of(with_mistake())
  forger.forge_next(1, nothing)
  var drive = Drive.new(forger.disk)
  _ = drive.mount()
  drive.save("big", "x".repeat(drive.free_clusters() * 1024))
  expect drive.revise("bank", "x".repeat(1025)) fails :disk_full
  expect drive.wastebasket().size == 1
  drive.revise("bank", tax)
  expect bank_on(drive) == (tax, "Oops", 0)
}

test "a format empties the wastebasket" {
  var drive = with_mistake()
  drive.format()
  _ = drive.mount()
  expect bank_on(drive) == (none, none, cluster_count) and drive.wastebasket() == []
}

test "a call that's refused writes nothing" {
  var drive = with_mistake()
  call = each(Call.all)
  writes = drive.disk.write_count
  refusal: Problem = if call == :revise { :bad_name } else { :not_found }
  for name in ["", "b".repeat(47)] {
    expect make(edit drive, call, name) fails problem and problem == refusal
  }

  drive.eject()
  for expected in [Problem.ejected, Problem.not_mounted] {
    expect make(edit drive, call) fails problem and problem == expected
    expect drive.wastebasket() fails problem and problem == expected
    expect drive.read_discarded("bank") fails problem and problem == expected
    drive.reinsert()
  }

  expect drive.disk.write_count == writes
}

// What an ejection can leave of bank, in the order of the writes. The last is the finished call's.
fn stages_of(call: Call) -> List<Triple> {
  match call {
    :discard => [("Oops", original, 1327), ("Oops", none, 1330), (none, "Oops", 1330)]
    :revise => [("Oops", original, 1327), ("Third", "Oops", 1329)]
    :restore => [("Oops", original, 1327), (original, "Oops", 1327)]
    :purge => [("Oops", original, 1327), ("Oops", none, 1330)]
  }
}

test "an ejected call has happened entirely or not at all, but for what a discard displaces" {
  call = each(Call.all)
  var finished = with_mistake(), stages = List<Triple>()
  make(edit finished, call)
  var drives = ejected_at_each_write(with_mistake(), (edit drive) => make(edit drive, call))
  for edit drive in drives {
    report = recover(edit drive, cluster_count)
    expect report.damaged == [] and report.lost_entries == 0
    expect letters.all(((name, text)) => name == "bank" or drive.read(name) == text.bytes)
    stages.push(bank_on(drive))
  }

  stages.push(bank_on(finished))
  stages.dedup()
  expect stages == stages_of(call)
}

test "a bad entry is rescued as an ordinary letter, and its namesake stays where it was" {
  set_time_limit(120s)
  (slot, text, size) = each((4, "Oops", 1024), (1, original[..], 3072))
  left: Triple = if slot == 4 { (none, original, 1327) } else { ("Oops", none, 1327) }
  rescued = Listing { name: "rescued-{slot}", size, damage: :lost_entry }
  healthy = with_mistake()
  for bit in 0..512 {
    var drive = with_bad_entry(healthy, slot, bit)
    expect drive.mount() == MountReport { damaged: [rescued] } and bank_on(drive) == left
    expect drive.salvage(rescued.name).starts_with(text)

    drive.discard(rescued.name)
    expect drive.mount() == MountReport {} and drive.wastebasket().last() == rescued
    expect drive.read_discarded(rescued.name) fails :damaged
  }
}

test "an entry that goes bad after an ejected call has been mounted moves no other letter" {
  // Either call leaves the outgoing letter in slot 4, and the other in slot 1.
  (call, write_count) = each((Call.revise, 8), (Call.restore, 3))
  drives = ejected_at_each_write(with_mistake(), (edit drive) => make(edit drive, call))
  expect drives.size == write_count
  var drive = copy drives[each(0..write_count)]
  _ = remount(edit drive)
  (letter, discarded, _) = bank_on(drive)

  slot = each(1, 4)
  drive = with_bad_entry(drive, slot)
  _ = drive.mount()
  is_letter_bad = (slot == 4) == (letter == "Oops")
  expect bank_on(drive).0 == if is_letter_bad { none } else { letter }
  expect bank_on(drive).1 == if is_letter_bad { discarded } else { none }
}

test "an entry that goes bad in the middle of a restore loses neither text" {
  var drive = with_mistake()
  drive.eject_after(each(1, 2))
  expect drive.restore("bank") fails :ejected
  (slot, lost, kept) = each((1, original[..], "Oops"), (4, "Oops", original[..]))
  drive = with_bad_entry(drive, slot)
  report = recover(edit drive, cluster_count)
  expect report.damaged.size == 1 and report.lost_entries == 0
  expect drive.salvage("rescued-{slot}").starts_with(lost)
  expect (bank_on(drive).0 else bank_on(drive).1) == kept
}

test "a discarded letter's cross-link is marked, and reported of the other letter" {
  var drive = four_letters()
  drive.discard("bank")
  var forger = forger_of(drive)
  forger.forge_next(3, 4)
  drive = Drive.new(forger.disk)
  crossed_bank = Listing { name: "bank", size: 2500, damage: :cross_linked }
  crossed_tax = Listing { name: "tax", size: 1024, damage: :cross_linked }
  expect recover(edit drive, cluster_count) == MountReport { damaged: [crossed_tax] }
  expect bank_on(drive) == (none, original, 1328) and drive.read("tax") == tax.bytes
  expect drive.wastebasket() == [crossed_bank]

  drive.restore("bank")
  expect remount(edit drive) == MountReport { damaged: [crossed_bank, crossed_tax] }
}

test "a discarded letter's broken chain is cut and marked, and stays so as it goes in and out" {
  var forger = forger_of(with_mistake())
  forger.forge_next(1, nothing)
  var drive = Drive.new(forger.disk)
  expect drive.mount() == MountReport { reclaimed_clusters: 2 }
  expect drive.wastebasket() == [Listing { name: "bank", size: 2500, damage: :broken_chain }]
  expect drive.read_discarded("bank") fails :damaged

  broken = drive.wastebasket()[0]
  for call in [Call.restore, Call.discard] {
    drive.restore("bank")
    if call == :discard { drive.purge("bank") }  // It can't displace a draft that reads.
    make(edit drive, call)
    expect drive.wastebasket() == [broken]
  }

  drive.restore("bank")
  expect drive.list()[1] == broken and drive.salvage("bank") == original.bytes[..1024]
}

test "a repeat in the wastebasket is rescued, under a name that a discarded letter may have" {
  var drive = with_mistake()
  drive.save("rescued-3", "mine")
  for name in ["rescued-3", "tax"] { drive.discard(name) }
  var forger = forger_of(drive)
  forger.forge_entry(3, 0, concat([[u8(4)], "bank"]))
  drive = Drive.new(forger.disk)
  expect drive.mount().damaged == [Listing { name: "rescued-3", size: 1024, damage: :lost_entry }]
  expect drive.salvage("rescued-3") == tax.bytes and drive.read_discarded("rescued-3") == "mine"
  expect bank_on(drive) == ("Oops", original, 1326)
}
