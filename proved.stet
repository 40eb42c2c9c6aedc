// The rules that take several calls to state. Each function makes those calls on a real Drive, and
// its claims are proved for any mounted drive, any names and texts, and any places for the
// ejections. They come in the order of the rules in NOTES.md, and have its numbers.
import ./core/directory { Title, on_desk }
import ./core/handover { after_settling }
import ./core/layout { layout_of }
import ./core/rescue { rescued_name, whole_text_is_rescued }
import ./core/rules { State, is_bad_slot, same_letters_leave_room, slot_titled, state_on }
import ./core/volume { bad_entry_moves_nothing }
import ./typewriter {
  Disk, Drive, Problem, cluster_size, discarded_on, is_sound, is_sound_but_for_entries, letter_due,
  letter_on,
}

// Anything that can be done with a drive, other than formatting its disk.
pub type Step =
  | save(Text, List<u8>)
  | delete(Text)
  | change(Text, Change)
  | purge(Text)
  | rename(Text, Text)
  | eject
  | eject_after(Size)
  | reinsert
  | mount
  | move_to_new_drive

// The calls that can move a letter to the wastebasket.
pub type Change = discard | revise(List<u8>) | restore

// What `read` says or, for a damaged letter, `salvage`.
pub type Answer = text(List<u8>) | remains(List<u8>) | refused(Problem)

// Saves and deletes.

// Rule 1. A save is ejected after any number of writes, and then anything else is done but to that
// letter, such as mounts that are ejected too. The letter is entirely old or entirely new.
pub fn is_old_or_new(
  edit drive: Drive,
  name: Str,
  text: [u8],
  writes: Size,
  steps: [Step],
) -> Bool {
  proved require drive.is_mounted(), leave_alone(steps, name)
  claim succeeds and result

  earlier = answer_for(drive, name)
  drive.eject_after(writes)
  drive.save(name, text) catch _ {}
  carry_on(edit drive, name, steps)
  later = answer_for(drive, name)
  later == :text(copy text) or later == earlier
}

// Rule 1, for a delete.
pub fn is_whole_or_gone(edit drive: Drive, name: Str, writes: Size, steps: [Step]) -> Bool {
  proved require drive.is_mounted(), leave_alone(steps, name)
  claim succeeds and result

  earlier = answer_for(drive, name)
  drive.eject_after(writes)
  drive.delete(name) catch _ {}
  carry_on(edit drive, name, steps)
  later = answer_for(drive, name)
  later == :refused(:not_found) or later == earlier
}

// Rule 2. A save that finishes reads back at once, and after anything else but a change to it.
pub fn reads_back(edit drive: Drive, name: Str, text: [u8], steps: [Step]) -> Bool {
  proved require leave_alone(steps, name)
  claim succeeds and result

  drive.save(name, text) catch _ { return true }
  if drive.read(name) != text { return false }
  carry_on(edit drive, name, steps)
  drive.read(name) == text
}

// A delete that finishes is never undone.
pub fn stays_deleted(edit drive: Drive, name: Str, steps: [Step]) -> Bool {
  proved require leave_alone(steps, name)
  claim succeeds and result

  drive.delete(name) catch _ { return true }
  carry_on(edit drive, name, steps)
  answer_for(drive, name) == :refused(:not_found)
}

// Rescues.

// Rule 6. A letter's entry goes bad, and mounts are then ejected after these numbers of writes.
// Unless the letter was empty, all of its text can still be salvaged.
pub fn is_salvaged(
  healthy: Drive,
  name: Str,
  take worn: Disk,
  new_name: Str,
  ejections: [Size],
) -> Bool {
  spec earlier = state_of(healthy.disk)
  spec later = state_of(old worn)
  spec slot = slot_titled(earlier.contents, on_desk(name)) else -1

  proved require healthy.is_mounted(), is_sound_but_for_entries(worn)
  proved require later == State { ..earlier, contents: later.contents }
  proved require is_bad_slot(later.contents, slot), new_name == rescued_name(later.contents, slot)
  claim succeeds and result

  text = healthy.read(name) catch _ { return true }
  if text.is_empty() { return true }
  proof whole_text_is_rescued(earlier, later, slot, text)
  prove letter_due(worn, new_name) is :damaged(due) and text.is_prefix_of(due)

  var drive = Drive.new(worn)
  mount_at_last(edit drive, new_name, ejections)
  answer_for(drive, new_name) is :remains(remains) and remains.starts_with(text)
}

// Discards, revises and restores.

// Rule 7. A change is ejected after any number of writes, and then anything else is done but to
// that name. The letter is entirely old, or else it's entirely new and a restore brings the old one
// back.
pub fn can_be_taken_back(
  edit drive: Drive,
  name: Str,
  change: Change,
  writes: Size,
  steps: [Step],
) -> Bool {
  proved require drive.is_mounted(), leave_alone(steps, name), leave_discarded(steps, name)
  claim succeeds and result

  earlier = answer_for(drive, name)
  interrupt_change(edit drive, name, change, writes, steps)
  if earlier == :refused(:not_found) or answer_for(drive, name) == earlier { return true }
  drive.restore(name)
  answer_for(drive, name) == earlier
}

// Rule 7, for a revise that fits in the free clusters. It's ejected after any number of writes, and
// then anything else is done but to that name. The letter and its draft are both as they were, or
// both as they'd be with no ejection.
pub fn is_all_or_nothing(
  edit drive: Drive,
  name: Str,
  text: [u8],
  writes: Size,
  steps: [Step],
) -> Bool {
  proved require drive.is_mounted(), drive.disk.stays_in()
  proved require leave_alone(steps, name), leave_discarded(steps, name)
  claim succeeds and result

  if text.size.ceil_div(cluster_size) > drive.free_clusters() { return true }
  earlier = answers_for(drive, name)
  var undisturbed = copy drive
  undisturbed.revise(name, text) catch _ {}

  drive.eject_after(writes)
  drive.revise(name, text) catch _ {}
  carry_on(edit drive, name, steps)
  later = answers_for(drive, name)
  later == earlier or later == answers_for(undisturbed, name)
}

// Rule 7, for a repeat. Whether or not the revise was ejected, the same one after a mount leaves
// the letter and its draft as a single one would.
pub fn can_be_repeated(edit drive: Drive, name: Str, text: [u8], writes: Size) -> Bool {
  spec earlier = state_of(old drive.disk)

  proved require drive.is_mounted(), drive.disk.stays_in()
  claim succeeds and result

  if text.size.ceil_div(cluster_size) > drive.free_clusters() { return true }
  var undisturbed = copy drive
  undisturbed.revise(name, text) catch _ { return true }

  interrupt_revise(edit drive, name, text, writes)
  spec later = state_of(drive.disk)
  proof if later.has_same_letters_as(earlier) { same_letters_leave_room(earlier, later) }
  drive.revise(name, text)
  answers_for(drive, name) == answers_for(undisturbed, name)
}

// What a discarded letter outlasts.

// Rule 8. A discarded letter outlasts anything but a purge or a change of that name.
pub fn stays_in_wastebasket(edit drive: Drive, name: Str, steps: [Step]) -> Bool {
  proved require leave_discarded(steps, name)
  claim succeeds and result

  text = drive.read_discarded(name) catch _ { return true }
  carry_on(edit drive, name, steps)
  drive.read_discarded(name) == text
}

// Rule 8, for any rename at all. A discarded letter is never lost, though it may follow its letter.
pub fn outlasts_rename(
  edit drive: Drive,
  kept: Str,
  name: Str,
  new_name: Str,
  writes: Size,
) -> Bool {
  claim succeeds and result

  text = drive.read_discarded(kept) catch _ { return true }
  interrupt_rename(edit drive, name, new_name, writes)
  later = drive.read_discarded(kept) catch _ {
    return kept == name and drive.read_discarded(new_name) == text
  }

  later == text
}

// Rule 8, for a draft that reads when its letter doesn't. Any change is ejected after any number of
// writes, and then anything else is done but to that name. The draft's text can still be read.
pub fn outlasts_ruined_letter(
  edit drive: Drive,
  name: Str,
  change: Change,
  writes: Size,
  steps: [Step],
) -> Bool {
  proved require drive.is_mounted(), leave_alone(steps, name), leave_discarded(steps, name)
  claim succeeds and result

  text = drive.read_discarded(name) catch _ { return true }
  if answer_for(drive, name) is :text(_) { return true }
  drive.eject_after(writes)
  make(edit drive, name, change) catch _ {}
  carry_on(edit drive, name, steps)
  (letter, draft) = answers_for(drive, name)
  draft == :text(text) or (change is :restore and letter == :text(text))
}

// Rule 9. A letter's entry goes bad. The discarded one stays discarded, and nothing reads as the
// letter.
pub fn stays_discarded(healthy: Drive, name: Str, take worn: Disk) -> Bool {
  spec earlier = state_of(healthy.disk)
  spec later = state_of(old worn)
  spec slot = slot_titled(earlier.contents, on_desk(name)) else -1

  proved require healthy.is_mounted(), is_sound_but_for_entries(worn), slot >= 0
  proved require later
    == State { ..earlier, contents: earlier.contents.with_item_at(slot, :unreadable) }
  claim succeeds and result

  text = healthy.read_discarded(name) catch _ { return true }
  proof bad_entry_moves_nothing(earlier, later, slot, on_desk(name))
  prove discarded_on(worn, name) == :whole(text) and letter_on(worn, name) is :missing

  var drive = Drive.new(worn)
  prove state_of(drive.disk) == later
  _ = drive.mount()
  prove discarded_on(drive.disk, name) == :whole(text)
  prove letter_on(drive.disk, name) is not :whole(_)
  drive.read_discarded(name) == text and answer_for(drive, name) is not :text(_)
}

// Renames.

// Rule 10. A rename to a free name is ejected after any number of writes. After a mount, just one
// of the two names has the letter, as it was.
pub fn has_one_name(edit drive: Drive, name: Str, new_name: Str, writes: Size) -> Bool {
  proved require drive.is_mounted()
  claim succeeds and result

  nothing = Answer.refused(:not_found)
  earlier = answer_for(drive, name)
  if answer_for(drive, new_name) != nothing { return true }
  interrupt_rename(edit drive, name, new_name, writes)
  (answer_for(drive, name) == earlier and answer_for(drive, new_name) == nothing)
    or (answer_for(drive, name) == nothing and answer_for(drive, new_name) == earlier)
}

// If an ejected rename leaves the letter its old name, the same rename again finishes the job.
// Either way, the discarded letter then has the new name too.
pub fn can_be_finished(edit drive: Drive, name: Str, new_name: Str, writes: Size) -> Bool {
  proved require drive.is_mounted(), new_name != name
  proved require state_of(drive.disk).refusal_to_rename(name, new_name) is none
  claim succeeds and result

  earlier = answer_for(drive, name)
  draft = some(drive.read_discarded(name)) catch _ { none }
  interrupt_rename(edit drive, name, new_name, writes)
  if answer_for(drive, name) == earlier { drive.rename(name, new_name) }
  answer_for(drive, new_name) == earlier
    and (draft is none or draft == drive.read_discarded(new_name))
}

// The laws above share these steps. Each `interrupt_` ejects a call, and ends with the disk
// mounted.

fn interrupt_change(edit drive: Drive, name: Str, change: Change, writes: Size, steps: [Step])
    fails Problem {
  spec earlier = letter_on(old drive.disk, name)

  proved require drive.is_mounted(), leave_alone(steps, name), leave_discarded(steps, name)
  claim succeeds and drive.is_mounted() and drive.disk.stays_in()
  claim letter_on(drive.disk, name) == earlier or match change {
    :discard => letter_on(drive.disk, name) is :missing
    :revise(text) => letter_on(drive.disk, name) == :whole(text)
    :restore => letter_on(drive.disk, name) == discarded_on(old drive.disk, name)
  }

  claim earlier is :missing
    or letter_on(drive.disk, name) == earlier
    or discarded_on(drive.disk, name) == earlier

  prove earlier is not :tangled and discarded_on(drive.disk, name) is not :tangled
  drive.eject_after(writes)
  make(edit drive, name, change) catch _ {}
  carry_on(edit drive, name, steps)
}

fn interrupt_revise(edit drive: Drive, name: Str, text: [u8], writes: Size) fails Problem {
  spec earlier = state_of(old drive.disk)

  proved require drive.is_mounted(), earlier.has_room_for(text)
  claim succeeds and drive.is_mounted() and drive.disk.stays_in()
  claim drive.disk.sectors.size == (old drive.disk).sectors.size
  claim state_of(drive.disk).has_same_letters_as(earlier)
    or state_of(drive.disk).namesakes(name) == earlier.namesakes(name).revised_to(text)

  prove every title: Title { earlier.look_up(title) is not :tangled }
  drive.eject_after(writes)
  drive.revise(name, text) catch _ {}
  prove is_sound(drive.disk)
  drive.reinsert()
  _ = drive.mount()
}

fn interrupt_rename(edit drive: Drive, name: Str, new_name: Str, writes: Size) fails Problem {
  spec earlier = state_of(old drive.disk)

  proved require drive.is_mounted()
  claim succeeds and drive.is_mounted() and drive.disk.stays_in()
  claim state_of(drive.disk).has_same_letters_as(earlier)
    or (earlier.refusal_to_rename(name, new_name) is none
      and (state_of(drive.disk).has_renamed(earlier, name, new_name, [:wastebasket])
        or state_of(drive.disk).has_renamed(earlier, name, new_name, [:wastebasket, :desk])))

  prove every title: Title { earlier.look_up(title) is not :tangled }
  drive.eject_after(writes)
  drive.rename(name, new_name) catch _ {}
  drive.reinsert()
  _ = drive.mount()
}

inline fn make(edit drive: Drive, name: Str, change: Change) fails Problem {
  match change {
    :discard => drive.discard(name)
    :revise(text) => drive.revise(name, text)
    :restore => drive.restore(name)
  }
}

fn mount_at_last(edit drive: Drive, name: Str, ejections: [Size]) fails Problem {
  spec due = letter_due(old drive.disk, name)

  proved require is_sound_but_for_entries(drive.disk), due is not :tangled
  claim succeeds and drive.is_mounted() and letter_on(drive.disk, name) == due

  for writes in ejections {
    invariant is_sound_but_for_entries(drive.disk) and letter_due(drive.disk, name) == due

    drive.reinsert()
    drive.eject_after(writes)
    _ = drive.mount() catch _ {}
  }

  drive.reinsert()
  _ = drive.mount()
}

// Takes the steps, whether or not each is refused, and then pushes the disk in and mounts it.
fn carry_on(edit drive: Drive, name: Str, steps: [Step]) fails Problem {
  proved require is_sound(drive.disk)
  claim succeeds and drive.is_mounted() and drive.disk.stays_in()
  claim if leave_alone(steps, name) { keeps_letter(old drive.disk, drive.disk, name) }
  claim if leave_discarded(steps, name) { keeps_discarded(old drive.disk, drive.disk, name) }

  for step in steps {
    invariant is_sound(drive.disk)
    invariant if leave_alone(steps, name) { keeps_letter(old drive.disk, drive.disk, name) }
    invariant if leave_discarded(steps, name) { keeps_discarded(old drive.disk, drive.disk, name) }

    take_step(edit drive, name, step) catch _ {}
  }

  drive.reinsert()
  _ = drive.mount()
}

fn take_step(edit drive: Drive, name: Str, step: Step) fails Problem {
  proved require is_sound(drive.disk)
  claim is_sound(drive.disk)
  claim if leaves_alone(step, name) { keeps_letter(old drive.disk, drive.disk, name) }
  claim if leaves_discarded(step, name) { keeps_discarded(old drive.disk, drive.disk, name) }

  match step {
    :save(other, text) => drive.save(other, text)
    :delete(other) => drive.delete(other)
    :change(other, change) => make(edit drive, other, change)
    :purge(other) => drive.purge(other)
    :rename(from, to) => drive.rename(from, to)
    :eject => drive.eject()
    :eject_after(writes) => drive.eject_after(writes)
    :reinsert => drive.reinsert()
    :mount => _ = drive.mount()
    :move_to_new_drive => drive = Drive.new(drive.disk)
  }
}

fn answer_for(drive: Drive, name: Str) -> Answer {
  remains = drive.salvage(name) catch problem { return :refused(problem) }
  :text(drive.read(name) catch _ { return :remains(remains) })
}

// The letter's answer, and then its draft's. A draft can't be salvaged, so a damaged one gives
// `:refused(:damaged)`, whatever is left of it.
fn answers_for(drive: Drive, name: Str) -> (Answer, Answer) {
  letter = answer_for(drive, name)
  (letter, :text(drive.read_discarded(name) catch problem { return (letter, :refused(problem)) }))
}

// The laws' conditions and the steps' claims are written in these terms.

pub spec fn leave_alone(steps: [Step], name: [u8]) -> Bool {
  every step in steps { leaves_alone(step, name) }
}

spec fn leaves_alone(step: Step, name: [u8]) -> Bool {
  match step {
    :save(other, _) | :delete(other) | :change(other, _) => other != name
    :rename(from, to) => from != name and to != name
    else => true
  }
}

pub spec fn leave_discarded(steps: [Step], name: [u8]) -> Bool {
  every step in steps { leaves_discarded(step, name) }
}

spec fn leaves_discarded(step: Step, name: [u8]) -> Bool {
  match step {
    :purge(other) | :change(other, _) => other != name
    :rename(from, to) => from != name and to != name
    else => true
  }
}

spec fn keeps_letter(earlier: Disk, later: Disk, name: [u8]) -> Bool {
  letter_on(earlier, name) is :tangled or letter_on(later, name) == letter_on(earlier, name)
}

spec fn keeps_discarded(earlier: Disk, later: Disk, name: [u8]) -> Bool {
  discarded_on(earlier, name) is :tangled
    or discarded_on(later, name) == discarded_on(earlier, name)
}

spec fn state_of(disk: Disk) -> State { after_settling(state_on(disk, layout_of(disk))) }
