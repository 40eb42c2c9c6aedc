// A file system for an electronic typewriter, which keeps letters safe when its disk is ejected in
// the middle of a save.

pub module

import ./core/catalog { Catalog }
import ./core/directory { contents_on, in_wastebasket, on_desk }
import ./core/disk
import ./core/fat
import ./core/handover { after_settling, is_settled }
import ./core/label { has_blank_ends, has_spoiled_label }
import ./core/layout { layout_of }
import ./core/listing
import ./core/mount
import ./core/problem
import ./core/rescue { after_rescues }
import ./core/rules { State, clears_a_slot, has_bad_slot, has_sound_table, state_on }
import ./core/volume { Volume }

pub type ClusterCount = layout.ClusterCount
pub type Damage = directory.Damage
pub type Disk = disk.Disk
pub type Listing = listing.Listing
pub type Lookup = rules.Lookup
pub type MountReport = mount.MountReport
pub type Problem = problem.Problem
pub type SectorCount = disk.SectorCount
pub type TableChoice = fat.TableChoice

pub const sector_size = disk.sector_size
pub const cluster_size = layout.cluster_size
pub const max_name_size = directory.max_name_size

// Returns the size of the smallest disk that has this many clusters.
pub fn sectors_for(cluster_count: ClusterCount) -> SectorCount { layout.sectors_for(cluster_count) }

// A drive with a disk in it. It owns the disk, so nothing can change that behind a mount's back.
//
// For the same reason, the directory only has to be checked once. `catalog` keeps what's known of
// it from an unmount until the next mount. An ejected revise or restore drops the volume and its
// catalog, so that the next mount finds any letter that it left marked as leaving.
pub type Drive { pub readonly disk: Disk, volume: Volume?, catalog: Catalog? = none }
  // The index of names always agrees with the directory, whatever has been ejected.
  claim if @volume is some(mounted) {
    mounted.layout == layout_of(@disk)
      and mounted.knows(@disk)
      and is_settled(contents_on(@disk, layout_of(@disk)))
      and is_sound(@disk)
  }
  claim if @catalog is some(known) {
    @volume is none and known.agrees_with(contents_on(@disk, layout_of(@disk)))
  }

  // While it's mounted, the tables agree, each cluster is free or belongs to exactly one letter,
  // and the drive's list has each free one once.
  claim if @volume is some(mounted) { @disk.is_ejected() or mounted.is_mounted_on(@disk) }

// Puts a disk in a new drive. It has yet to be mounted.
pub fn Drive.new(take disk: Disk) -> Drive {
  claim result.disk.sectors == disk.sectors and result.disk.stays_in() and not result.is_mounted()

  var drive = Drive { disk, volume: none }
  drive.reinsert()
  drive
}

// Erases every letter, and leaves the disk ready to be mounted.
pub fn Drive.format(edit self) fails Problem {
  claim not @is_mounted()
  claim if succeeds {
    is_sound(@disk) and state_of(@disk).is_empty()
  } else {
    fails :ejected and @disk.is_ejected()
  }

  // Wherever it's ejected, it leaves the old letters, a disk with no label or an empty one.
  claim if has_label(@disk) {
    (has_label(old @disk) and layout_of(old @disk).changes_only_labels(old @disk, @disk))
      or (is_sound(@disk) and state_of(@disk).is_empty())
  }

  // It only leaves a bad label if a label's sector was already neither right nor blank.
  claim has_label(@disk)
    or has_blank_ends(@disk)
    or has_spoiled_label(old @disk, layout_of(old @disk))

  @volume = none
  @catalog = none
  mount.format(edit @disk)
}

// Picks a sound table, finishes or undoes an ejected revise or restore, rescues the letters whose
// entries are bad, sweeps the chains and repairs the tables. It's safe to eject the disk meanwhile.
// With no right label, it fails with :unformatted if the first and last sectors are blank, and
// otherwise with :bad_label.
pub fn Drive.mount(edit self) -> MountReport fails Problem {
  spec unrescued = after_settling(rules.trusted_state(old @disk, layout_of(old @disk)))
  spec found = found_on(old @disk)

  claim never panics except [Disk.count_write]
  claim terminates
  claim @disk.follows(old @disk) and succeeds == @is_mounted()
  claim if (old @disk).is_ejected() {
    fails :ejected and @disk == old @disk
  } else if has_label(old @disk) {
    succeeds or (fails :ejected and @disk.is_ejected())
  } else if has_blank_ends(old @disk) {
    fails :unformatted and @disk == old @disk
  } else {
    fails :bad_label and @disk == old @disk
  }

  // Wherever it's ejected, each letter keeps its text or what's left of it, unless it's tangled.
  // None appears or goes.
  claim if is_sound(old @disk) {
    is_sound(@disk) and state_of(@disk).keeps_letters_of(state_of(old @disk))
  }

  // If some entries are bad, that goes for the rescued letters too, whether or not it got to them.
  claim if is_sound_but_for_entries(old @disk) {
    is_sound_but_for_entries(@disk) and found_on(@disk).keeps_letters_of(found)
  }

  // If it finishes, that holds on any disk, going by the links that it trusts.
  claim if succeeds { state_of(@disk).keeps_letters_of(found) }

  // A rescue never changes another letter's name or text, and no rescued text passes as whole.
  claim if succeeds { state_of(@disk).adds_only_damaged_to(unrescued) } by {
    rescue.rescues_do_no_harm(unrescued, state_of(@disk))
  }

  // It notes just the letters that are cross-linked or broken, and reports each that has a note.
  claim if succeeds {
    rules.notes_damage_of(found, state_of(@disk).contents)
      and listing.lists_damaged(result.damaged, state_of(@disk).contents)
  }

  // No entry is lost without notice. A mount that can't report the loss leaves it for the next.
  claim if succeeds { (result.lost_entries > 0) == has_bad_slot(found.contents) }
  claim if fails and has_bad_slot(found.contents) { has_bad_slot(state_of(@disk).contents) }

  // If it has cleared a slot, the next one has another to count, and not just one to rescue.
  claim if fails
      and has_bad_slot(found.contents)
      and (is_sound_but_for_entries(old @disk)
        or clears_a_slot(found.contents, state_of(@disk).contents)) {
    is_sound_but_for_entries(@disk) and has_bad_slot(found_on(@disk).contents)
  }

  if @disk.is_ejected() { fail :ejected }
  @unmount()
  (mounted, report) = mount.mount(edit @disk, @catalog.take())
  @volume = mounted
  report
}

// Saves a letter, in place of any that has this name. The new text has to fit beside the old one.
// If it fails with :ejected, the letter is entirely old or entirely new. Any other failure changes
// nothing.
pub fn Drive.save(edit self, name: Str, text: [u8]) fails Problem {
  spec earlier = state_of(old @disk)

  claim never panics except [Disk.count_write]
  claim terminates
  claim if (old self).is_mounted() {
    state_of(@disk).leaves_others_in(earlier, on_desk(name))
      and is_sound(@disk)
      and @disk.follows(old @disk)
  }

  claim letter_on(@disk, name) == :whole(text)
    or (fails and letter_on(@disk, name) == earlier.look_up(on_desk(name)))
  claim @is_mounted() == ((old self).is_mounted() and not fails :ejected)

  claim if ((old self).refusal() else earlier.refusal_to_save(name, text)) is some(refusal) {
    fails problem and problem == refusal and @disk == old @disk
  } else {
    succeeds or (fails :ejected and @disk.is_ejected())
  }

  if @disk.is_ejected() { fail :ejected }
  edit mounted = @volume else fail :not_mounted
  mounted.save(edit @disk, name, text)
}

// Deletes a letter. If it fails with :ejected, the letter is either whole or gone.
pub fn Drive.delete(edit self, name: Str) fails Problem {
  spec earlier = state_of(old @disk)

  claim never panics except [Disk.count_write]
  claim terminates
  claim if (old self).is_mounted() {
    state_of(@disk).leaves_others_in(earlier, on_desk(name))
      and is_sound(@disk)
      and @disk.follows(old @disk)
  }

  claim letter_on(@disk, name) is :missing
    or (fails and letter_on(@disk, name) == earlier.look_up(on_desk(name)))
  claim @is_mounted() == ((old self).is_mounted() and not fails :ejected)

  claim if (old self).refusal() is some(refusal) {
    fails problem and problem == refusal and @disk == old @disk
  } else if earlier.look_up(on_desk(name)) is :missing {
    fails :not_found and @disk == old @disk
  } else {
    succeeds or (fails :ejected and @disk.is_ejected())
  }

  if @disk.is_ejected() { fail :ejected }
  edit mounted = @volume else fail :not_mounted
  mounted.delete(edit @disk, on_desk(name))
}

// Gives a letter a new name, which any discarded letter of its old name takes too. It fails with
// :name_taken if another letter has the new name, or if both names have a discarded letter. If it
// fails with :ejected, only the discarded letter may have been renamed, and the same call again
// finishes the job. Any other failure changes nothing.
pub fn Drive.rename(edit self, name: Str, new_name: Str) fails Problem {
  spec earlier = state_of(old @disk)

  claim never panics except [Disk.count_write]
  claim terminates
  claim if (old self).is_mounted() {
    state_of(@disk).at_most_renames(earlier, name, new_name)
      and is_sound(@disk)
      and @disk.follows(old @disk)
  }

  claim if succeeds {
    state_of(@disk).has_renamed(earlier, name, new_name, [:wastebasket, :desk])
  } else {
    state_of(@disk) == earlier
      or state_of(@disk).has_renamed(earlier, name, new_name, [:wastebasket])
  }

  claim @is_mounted() == ((old self).is_mounted() and not fails :ejected)
  claim if ((old self).refusal() else earlier.refusal_to_rename(name, new_name)) is some(refusal) {
    fails problem and problem == refusal and @disk == old @disk
  } else if new_name == name {
    succeeds and @disk == old @disk
  } else {
    succeeds or (fails :ejected and @disk.is_ejected())
  }

  if @disk.is_ejected() { fail :ejected }
  edit mounted = @volume else fail :not_mounted
  mounted.rename(edit @disk, name, new_name)
}

// Returns a letter's text, or fails with :damaged if that isn't as it was saved or the letter
// is a rescued one.
pub fn Drive.read(self, name: Str) -> List<u8> fails Problem {
  claim never panics
  claim terminates
  claim if @refusal() is some(refusal) {
    fails problem and problem == refusal
  } else {
    match letter_on(@disk, name) {
      :whole(text) => succeeds and result == text
      :damaged(_) => fails :damaged
      :missing => fails :not_found
      :tangled => false  // A mounted disk has none.
    }
  }

  @mounted().read(@disk, on_desk(name))
}

// Returns what's left of a letter, without checking it. Its end may be missing, and parts may be
// wrong.
pub fn Drive.salvage(self, name: Str) -> List<u8> fails Problem {
  claim never panics
  claim terminates
  claim if @refusal() is some(refusal) {
    fails problem and problem == refusal
  } else {
    match letter_on(@disk, name) {
      :whole(text) | :damaged(text) => succeeds and result == text
      :missing => fails :not_found
      :tangled => false
    }
  }

  @mounted().salvage(@disk, on_desk(name))
}

// Lists the letters, in the order of their names' bytes.
pub fn Drive.list(self) -> List<Listing> fails Problem {
  claim never panics
  claim terminates
  claim succeeds == @is_mounted()
  claim if succeeds {
    listing.lists_letters(result, state_of(@disk).contents, :desk)
  }

  @mounted().list(@disk, :desk)
}

// Moves a letter to the wastebasket, and purges any of its name that's there. If it fails with
// :ejected, the letter is in one place or the other, and the one that it displaces may be gone. It
// fails with :damaged, and changes nothing, if the letter doesn't read and that one does.
pub fn Drive.discard(edit self, name: Str) fails Problem {
  spec had = state_of(old @disk).namesakes(name)

  claim never panics except [Disk.count_write]
  claim terminates
  claim if (old self).is_mounted() { changes_only_name(old @disk, @disk, name) }
  claim if succeeds {
    state_of(@disk).namesakes(name) == had.replaced_by(:missing)
  } else {
    state_of(@disk).namesakes(name).at_most_displaces(had)
  }

  claim @is_mounted() == ((old self).is_mounted() and not fails :ejected)
  claim if (old self).refusal() is some(refusal) {
    fails problem and problem == refusal and @disk == old @disk
  } else if had.letter is :missing {
    fails :not_found and @disk == old @disk
  } else if had.has_only_draft_whole() {
    fails :damaged and @disk == old @disk
  } else {
    succeeds or (fails :ejected and @disk.is_ejected())
  }

  if @disk.is_ejected() { fail :ejected }
  edit mounted = @volume else fail :not_mounted
  mounted.discard(edit @disk, name)
}

// Saves a letter, and discards any that it replaces. That displaces its draft, the discarded letter
// of its name, whose room it can use. If it fails with :ejected, it has happened entirely or not at
// all, except that a draft whose clusters it needed may be gone. Any other failure changes nothing.
// If the letter already reads as this text, it succeeds and writes nothing. If it doesn't read and
// its draft does, it fails with :damaged.
pub fn Drive.revise(edit self, name: Str, text: [u8]) fails Problem {
  spec earlier = state_of(old @disk)
  spec had = earlier.namesakes(name)

  claim never panics except [Disk.count_write]
  claim terminates
  claim if (old self).is_mounted() { changes_only_name(old @disk, @disk, name) }
  claim state_of(@disk).namesakes(name) == had.revised_to(text)
    or (fails and state_of(@disk).namesakes(name) == had)
    or (fails
      and not earlier.has_room_for(text)
      and state_of(@disk).namesakes(name).at_most_displaces(had))
  claim @is_mounted() == ((old self).is_mounted() and not fails :ejected)

  claim if ((old self).refusal() else earlier.refusal_to_revise(name, text)) is some(refusal) {
    fails problem and problem == refusal and @disk == old @disk
  } else if had.letter == :whole(text) {
    succeeds and @disk == old @disk
  } else {
    succeeds or (fails :ejected and @disk.is_ejected())
  }

  if @disk.is_ejected() { fail :ejected }
  edit mounted = @volume else fail :not_mounted
  mounted.revise(edit @disk, name, text) catch :ejected {
    @volume = none
    fail :ejected
  }
}

// Makes the discarded letter the letter again. If a letter has that name, the two change places. If
// it fails with :ejected, that has happened entirely or not at all.
pub fn Drive.restore(edit self, name: Str) fails Problem {
  spec had = state_of(old @disk).namesakes(name)

  claim never panics except [Disk.count_write]
  claim terminates
  claim if (old self).is_mounted() { changes_only_name(old @disk, @disk, name) }
  claim state_of(@disk).namesakes(name) == had.replaced_by(had.discarded)
    or (fails and state_of(@disk).namesakes(name) == had)
  claim @is_mounted() == ((old self).is_mounted() and not fails :ejected)

  claim if (old self).refusal() is some(refusal) {
    fails problem and problem == refusal and @disk == old @disk
  } else if had.discarded is :missing {
    fails :not_found and @disk == old @disk
  } else {
    succeeds or (fails :ejected and @disk.is_ejected())
  }

  if @disk.is_ejected() { fail :ejected }
  edit mounted = @volume else fail :not_mounted
  mounted.restore(edit @disk, name) catch :ejected {
    @volume = none
    fail :ejected
  }
}

// Removes a discarded letter for good. If it fails with :ejected, that's either whole or gone.
pub fn Drive.purge(edit self, name: Str) fails Problem {
  spec earlier = state_of(old @disk)

  claim never panics except [Disk.count_write]
  claim terminates
  claim if (old self).is_mounted() {
    state_of(@disk).leaves_others_in(earlier, in_wastebasket(name))
      and is_sound(@disk)
      and @disk.follows(old @disk)
  }

  claim discarded_on(@disk, name) is :missing
    or (fails and discarded_on(@disk, name) == earlier.look_up(in_wastebasket(name)))
  claim @is_mounted() == ((old self).is_mounted() and not fails :ejected)

  claim if (old self).refusal() is some(refusal) {
    fails problem and problem == refusal and @disk == old @disk
  } else if earlier.look_up(in_wastebasket(name)) is :missing {
    fails :not_found and @disk == old @disk
  } else {
    succeeds or (fails :ejected and @disk.is_ejected())
  }

  if @disk.is_ejected() { fail :ejected }
  edit mounted = @volume else fail :not_mounted
  mounted.delete(edit @disk, in_wastebasket(name))
}

// Returns a discarded letter's text, with the same checks as `read`.
pub fn Drive.read_discarded(self, name: Str) -> List<u8> fails Problem {
  claim never panics
  claim terminates
  claim if @refusal() is some(refusal) {
    fails problem and problem == refusal
  } else {
    match discarded_on(@disk, name) {
      :whole(text) => succeeds and result == text
      :damaged(_) => fails :damaged
      :missing => fails :not_found
      :tangled => false  // A mounted disk has none.
    }
  }

  @mounted().read(@disk, in_wastebasket(name))
}

// Lists the discarded letters, in the order of their names' bytes.
pub fn Drive.wastebasket(self) -> List<Listing> fails Problem {
  claim never panics
  claim terminates
  claim succeeds == @is_mounted()
  claim if succeeds {
    listing.lists_letters(result, state_of(@disk).contents, :wastebasket)
  }

  @mounted().list(@disk, :wastebasket)
}

// Pulls the disk out now. Every call then fails with :ejected, until it's reinserted.
pub fn Drive.eject(edit self) { @disk.eject() }

// Lets this many more sectors be written, and pulls the disk out just before the next one.
pub fn Drive.eject_after(edit self, writes: Size) { @disk.eject_after(writes) }

// Pushes the disk back in, and calls off any ejection that's still to come. It has to be mounted
// again.
pub fn Drive.reinsert(edit self) {
  claim @disk.sectors == old @disk.sectors and @disk.stays_in() and not @is_mounted()

  @unmount()
  @disk.reinsert()
}

fn Drive.unmount(edit self) {
  if @volume.take() is some(mounted) { @catalog = mounted.catalog }
}

// The number of clusters that no letter holds, discarded or not.
pub fn Drive.free_clusters(self) -> Size fails Problem {
  claim succeeds == @is_mounted()
  claim if succeeds { result == state_of(@disk).links.count(link => link is none) }

  free = @mounted().chains.free
  proof volume.free_list_counts_free_links(free, state_of(@disk).links)
  free.size
}

// An ejection can leave the volume's chains ahead of the disk, so it's never used after one.
fn Drive.mounted(self) -> read Volume fails Problem {
  if @disk.is_ejected() { fail :ejected }
  @volume else fail :not_mounted
}

// The claims above are written in these terms, and in those of core/rules.stet, core/rescue.stet
// and core/handover.stet.

// What the disk's bytes have under this name.
pub spec fn letter_on(disk: Disk, name: [u8]) -> Lookup { state_of(disk).look_up(on_desk(name)) }

// The same, counting the letters that the next mount will rescue.
pub spec fn letter_due(disk: Disk, name: [u8]) -> Lookup { found_on(disk).look_up(on_desk(name)) }

// What the disk's wastebasket has under this name.
pub spec fn discarded_on(disk: Disk, name: [u8]) -> Lookup {
  state_of(disk).look_up(in_wastebasket(name))
}

// Whether it has a label, a sound first table and no bad entry. Only a format or outside damage
// takes those away.
pub spec fn is_sound(disk: Disk) -> Bool {
  is_sound_but_for_entries(disk) and not has_bad_slot(state_of(disk).contents)
}

pub spec fn is_sound_but_for_entries(disk: Disk) -> Bool {
  has_label(disk) and has_sound_table(disk, layout_of(disk), :first)
}

pub spec fn Drive.is_mounted(self) -> Bool { @refusal() is none }

spec fn Drive.refusal(self) -> Problem? {
  if @disk.is_ejected() { return :ejected }
  if @volume is none { :not_mounted } else { none }
}

spec fn changes_only_name(earlier: Disk, later: Disk, name: [u8]) -> Bool {
  state_of(later).leaves_other_names_in(state_of(earlier), name)
    and is_sound(later)
    and later.follows(earlier)
}

spec fn has_label(disk: Disk) -> Bool { label.is_labeled(disk, layout_of(disk)) }

// A leaving letter counts as being where the next mount will put it.
spec fn state_of(disk: Disk) -> State { after_settling(state_on(disk, layout_of(disk))) }

// What a mount has to sweep: the links that it trusts, and the directory after its rescues.
spec fn found_on(disk: Disk) -> State {
  claim if is_sound(disk) { result == state_of(disk) } by {
    rescue.only_bad_slots_are_rescued(state_of(disk).links, state_of(disk).contents)
  }

  after_rescues(after_settling(rules.trusted_state(disk, layout_of(disk))))
}
