// Runs the proved rules on a real drive, which also shows that their conditions can be met.
import ./tests/helpers { mounted_drive, sample_text, with_wiped }
import ./tests/inspector { Inspector }

fn drive_with_aunt() -> Drive {
  var drive = mounted_drive(20)
  drive.save("aunt", sample_text(2500))
  drive
}

// The bank's save is ejected, and so is the mount after it.
fn busy_day() -> List<Step> {
  [
    :move_to_new_drive,
    :mount,
    :eject_after(7),
    :save("bank", sample_text(3000, seed: 1)),
    :reinsert,
    :eject_after(0),
    :mount,
    :reinsert,
    :mount,
    :save("bank", sample_text(9000, seed: 2)),
    :delete("bank"),
    :change("bank", :revise(sample_text(10))),
    :rename("bank", "loan"),
    :rename("loan", "bank"),
    :change("bank", :discard),
    :change("bank", :restore),
    :change("bank", :discard),
    :purge("bank"),
    :eject,
  ]
}

test "a letter is old or new after any ejection and a busy day" {
  var drive = drive_with_aunt()
  writes = each(0..10)
  text = sample_text(2000, seed: 3)
  expect is_old_or_new(edit drive, "aunt", text, writes, busy_day())

  // The text takes four writes, the tables two and the entry one.
  expect drive.read("aunt") == if writes < 7 { sample_text(2500) } else { text }
}

test "a damaged letter is as it was, or new, after any ejection and a busy day" {
  // The clusters start at sector 6.
  var drive = with_wiped(drive_with_aunt(), [6])
  _ = drive.mount()
  writes = each(0..6)
  expect is_old_or_new(edit drive, "aunt", "socks", writes, busy_day())
  if writes < 4 {
    expect drive.read("aunt") fails :damaged
  } else {
    expect drive.read("aunt") == "socks"
  }
}

test "a letter is whole or gone after any ejection and a busy day" {
  var drive = drive_with_aunt()
  writes = each(0..4)
  expect is_whole_or_gone(edit drive, "aunt", writes, busy_day())
  expect drive.list().size == if writes == 0 { 1 } else { 0 }
}

test "a finished save or delete outlasts a busy day" {
  var drive = drive_with_aunt()
  expect reads_back(edit drive, "aunt", "socks", busy_day()) and drive.read("aunt") == "socks"
  expect stays_deleted(edit drive, "aunt", busy_day()) and drive.list().is_empty()
}

test "a letter whose entry is wiped is salvaged after any ejected mounts" {
  // The directory starts at sector 3.
  healthy = drive_with_aunt()
  expect is_salvaged(healthy, "aunt", with_wiped(healthy, [3]).disk, "rescued-0", [each(0..9), 1])
}

test "a change can be taken back after any ejection and a busy day" {
  var drive = drive_with_aunt()
  drive.revise("aunt", "socks")
  change = each(Change.discard, Change.restore, Change.revise(sample_text(10)))
  expect can_be_taken_back(edit drive, "aunt", change, each(0..10), busy_day())
  expect drive.read("aunt") == "socks"
}

test "a discarded letter outlasts a busy day, or its letter's entry going bad" {
  var drive = drive_with_aunt()
  drive.revise("aunt", "socks")
  var forger = Inspector { disk: drive.disk, cluster_count: 20 }
  forger.flip_entry_bit(1, 0)
  expect stays_discarded(drive, "aunt", forger.disk)
  expect stays_in_wastebasket(edit drive, "aunt", busy_day())
  expect drive.read_discarded("aunt") == sample_text(2500)
}

test "a rename loses nothing and can be finished, after any ejection" {
  var start = drive_with_aunt()
  start.revise("aunt", "socks")
  writes = each(0..3)
  var drive = copy start
  expect has_one_name(edit drive, "aunt", "Ada", writes)
  expect drive.read(if writes < 2 { "aunt" } else { "Ada" }) == "socks"

  drive = copy start
  expect outlasts_rename(edit drive, "aunt", "aunt", "Ada", writes)
  expect drive.read_discarded(if writes < 1 { "aunt" } else { "Ada" }) == sample_text(2500)
  expect can_be_finished(edit start, "aunt", "Ada", writes)
}

test "a revise that fits is all or nothing, after any ejection and a busy day" {
  var drive = drive_with_aunt()
  drive.revise("aunt", "socks")
  writes = each(0..9)
  expect is_all_or_nothing(edit drive, "aunt", "shoes", writes, busy_day())

  // The text takes one write and the tables two, and then the second to the directory decides.
  expect drive.read("aunt") == if writes < 5 { "socks" } else { "shoes" }
}

test "a revise can be repeated after any ejection" {
  var drive = drive_with_aunt()
  drive.revise("aunt", "socks")
  expect can_be_repeated(edit drive, "aunt", "shoes", each(0..9))
  expect drive.read("aunt") == "shoes" and drive.read_discarded("aunt") == "socks"
}

test "a draft outlasts any change to its ruined letter, and a busy day" {
  var drive = drive_with_aunt()
  drive.revise("aunt", "socks")

  // The letter's cluster is the fourth, and they start at sector 6.
  drive = with_wiped(drive, [12])
  _ = drive.mount()
  expect drive.read("aunt") fails :damaged
  expect drive.read_discarded("aunt") == sample_text(2500)
  change = each(Change.discard, Change.restore, Change.revise(sample_text(10)))
  expect outlasts_ruined_letter(edit drive, "aunt", change, each(0..10), busy_day())
}
