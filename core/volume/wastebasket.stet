// The calls that move a letter to the wastebasket or back. A purge is just a delete there.
part of volume

pub fn Volume.discard(edit self, edit disk: Disk, name: Str) fails Problem {
  spec earlier = state_on(old disk, old @layout)
  spec had = earlier.namesakes(name)

  proved require @is_mounted_on(disk)
  claim never panics except [Disk.count_write]
  claim fails or disk.is_still_in(old disk)
  claim @survives(old self, old disk, disk)
    and state_on(disk, @layout).leaves_other_names_in(earlier, name)
  claim if succeeds {
    @is_mounted_on(disk) and state_on(disk, @layout).namesakes(name) == had.replaced_by(:missing)
  } else {
    state_on(disk, @layout).namesakes(name).at_most_displaces(had)
  }

  claim if had.letter is :missing {
    fails :not_found and disk == old disk and identical(self, old self)
  } else if had.has_only_draft_whole() {
    fails :damaged and disk == old disk and identical(self, old self)
  } else {
    succeeds or (fails :ejected and disk.is_ejected())
  }

  slot = @find(disk, Key.of(on_desk(name))) else fail :not_found

  // A damaged letter mustn't displace the only good copy.
  if not @reads(disk, on_desk(name)) and @reads(disk, in_wastebasket(name)) { fail :damaged }
  @displace(edit disk, name)
  @retitle(edit disk, slot, on_desk(name), in_wastebasket(name))
}

// After an ejection, the catalog may be behind the directory.
pub fn Volume.revise(edit self, edit disk: Disk, name: Str, text: [u8]) fails Problem {
  spec earlier = state_on(old disk, old @layout)
  spec had = earlier.namesakes(name)

  proved require @is_mounted_on(disk)
  claim never panics except [Disk.count_write]
  claim fails or disk.is_still_in(old disk)
  claim @changes_only_name(old self, old disk, disk, name)
  claim if succeeds { @is_mounted_on(disk) and @survives(old self, old disk, disk) }
  claim @namesakes_due(disk, name) == had.revised_to(text)
    or (fails and @namesakes_due(disk, name) == had)
    or (fails
      and not earlier.has_room_for(text)
      and @namesakes_due(disk, name).at_most_displaces(had))
  claim if earlier.refusal_to_revise(name, text) is some(refusal) {
    fails problem and problem == refusal and disk == old disk and identical(self, old self)
  } else if had.letter == :whole(text) {
    succeeds and disk == old disk
  } else {
    succeeds or (fails :ejected and disk.is_ejected())
  }

  proof agreement_leaves_none_bad(@catalog, earlier.contents)
  proof free_list_counts_free_links(@chains.free, earlier.links)
  outgoing = @find(disk, Key.of(on_desk(name))) else {
    @save(edit disk, name, text)
    return
  }

  // A repeat would only put a copy of the letter in its draft's place. As in a discard, a damaged
  // letter mustn't displace the only good copy.
  if @whole_text(disk, on_desk(name)) is some(current) {
    if current == text { return }
  } else if @reads(disk, in_wastebasket(name)) {
    fail :damaged
  }

  // The draft only goes first if the text needs its clusters, and will then fit.
  shortfall = clusters_for(text.size) - @chains.free.size
  if shortfall > 0 {
    if shortfall > @clusters_held(disk, in_wastebasket(name)) { fail :disk_full }
    @displace(edit disk, name)
  }

  // The new entry is written over that of any draft, so the one write that makes the change is also
  // what displaces that.
  spec ready = state_on(disk, @layout)
  proof agreement_leaves_none_bad(@catalog, ready.contents)
  prove is_home_of(ready.contents, outgoing, on_desk(name))
  Pending { slot, entry, replaced } = @write_text(edit disk, Key.of(in_wastebasket(name)), text)
  revision = entry.moved_to(:desk)
  spec written = state_on(disk, @layout)
  spec revised = State {
    ..written,
    contents: handed_over(written.contents, outgoing, slot, revision),
  }

  prove written.namesakes(name) == ready.namesakes(name)
  proof revision_is_whole(written, outgoing, slot, revision, @chains.chain)
  prove has_replaced(ready, revised, name, :whole(text))
  @hand_over(edit disk, outgoing, slot, revision)
  @release(edit disk, replaced)
}

// After an ejection, the catalog may be behind the directory.
pub fn Volume.restore(edit self, edit disk: Disk, name: Str) fails Problem {
  spec had = state_on(old disk, old @layout).namesakes(name)

  proved require @is_mounted_on(disk)
  claim never panics except [Disk.count_write]
  claim fails or disk.is_still_in(old disk)
  claim @changes_only_name(old self, old disk, disk, name)
  claim if succeeds { @is_mounted_on(disk) and @survives(old self, old disk, disk) }
  claim @namesakes_due(disk, name) == had.replaced_by(had.discarded)
    or (fails and @namesakes_due(disk, name) == had)
  claim if had.discarded is :missing {
    fails :not_found and disk == old disk and identical(self, old self)
  } else {
    succeeds or (fails :ejected and disk.is_ejected())
  }

  proof agreement_leaves_none_bad(@catalog, contents_on(disk, @layout))
  incoming = @find(disk, Key.of(in_wastebasket(name))) else fail :not_found
  if @find(disk, Key.of(on_desk(name))) is some(outgoing) {
    @exchange(edit disk, name, outgoing, incoming)
  } else {
    @retitle(edit disk, incoming, in_wastebasket(name), on_desk(name))
  }
}

// Has a letter and the discarded one of its name change places.
fn Volume.exchange(edit self, edit disk: Disk, name: Str, outgoing: Slot, incoming: Slot)
    fails Problem {
  spec earlier = state_on(old disk, old @layout)
  spec had = earlier.namesakes(name)

  proved require @is_mounted_on(disk)
  proved require @catalog.names.filed.get(outgoing) == on_desk(name),
    @catalog.names.filed.get(incoming) == in_wastebasket(name)
  claim never panics except [Disk.count_write]
  claim fails or disk.is_still_in(old disk)
  claim @changes_only_name(old self, old disk, disk, name)
  claim @namesakes_due(disk, name) == had.replaced_by(had.discarded)
    or (fails and @namesakes_due(disk, name) == had)
  claim if succeeds {
    @is_mounted_on(disk) and @survives(old self, old disk, disk)
  } else {
    fails :ejected and disk.is_ejected()
  }

  proof agreement_leaves_none_bad(@catalog, earlier.contents)
  Entry { first, size, checksum, damage, .. } = directory.load(disk, @layout, incoming)
  entry = Entry { title: on_desk(name), first, size, checksum, damage }
  proof exchange_is_whole(earlier, outgoing, incoming, entry, [])
  @hand_over(edit disk, outgoing, incoming, entry)
}

// Discards the letter in the outgoing slot, and puts `entry` on the desk in its stead. That goes in
// the slot that's meant for the draft.
fn Volume.hand_over(edit self, edit disk: Disk, outgoing: Slot, incoming: Slot, entry: Entry)
    fails Problem {
  spec earlier = state_on(old disk, old @layout)
  spec revised = State {
    ..earlier,
    contents: handed_over(earlier.contents, outgoing, incoming, entry),
  }

  proved require @knows(disk),
    is_storable(:letter(entry)),
    can_hand_over(earlier.contents, outgoing, incoming, entry)
  proved require @catalog.names.filed.get(outgoing) == entry.title
  proved require @catalog.is_meant_for(@layout, incoming, in_wastebasket(entry.title.name))
  claim never panics except [Disk.count_write]
  claim fails or disk.is_still_in(old disk)
  claim identical(self, Volume { ..old self, catalog: @catalog })
    and @layout.changes_only(old disk, disk, :directory)
  claim if succeeds {
    @knows(disk) and state_on(disk, @layout) == revised
  } else {
    fails :ejected and disk.is_ejected()
  }

  claim after_settling(state_on(disk, @layout)) == revised
    or (fails and after_settling(state_on(disk, @layout)) == earlier)

  name = entry.title.name
  outgoing_first = directory.load(disk, @layout, outgoing).first
  handover.hand_over(edit disk, @layout, outgoing, incoming, entry)
  if @catalog.next_vacant(@layout) == incoming {
    key = Key.of(entry.title)
    @catalog.retitle(key, Key.of(in_wastebasket(name)), outgoing, outgoing_first)
    prove @catalog.next_vacant(@layout) == incoming
    @catalog.add(disk, @layout, key, entry.first)
  } else {
    @catalog.exchange(name, outgoing, outgoing_first, incoming, entry.first)
  }
}

// Purges the discarded letter of this name, if there's one.
fn Volume.displace(edit self, edit disk: Disk, name: Str) fails Problem {
  spec earlier = state_on(old disk, old @layout)

  proved require @is_mounted_on(disk), earlier.namesakes(name).letter is not :missing
  proved require not earlier.namesakes(name).has_only_draft_whole()
  claim never panics except [Disk.count_write]
  claim fails or disk.is_still_in(old disk)
  claim @survives(old self, old disk, disk)
    and state_on(disk, @layout).leaves_other_names_in(earlier, name)
    and state_on(disk, @layout).leaves_others_in(earlier, in_wastebasket(name))
  claim state_on(disk, @layout).namesakes(name).at_most_displaces(earlier.namesakes(name))
  claim if succeeds {
    @is_mounted_on(disk)
      and state_on(disk, @layout).namesakes(name).discarded is :missing
      and @has_room_of(old self, old disk, disk, in_wastebasket(name))
  } else {
    fails :ejected and disk.is_ejected()
  }

  claim if earlier.namesakes(name).discarded is :missing {
    succeeds and disk == old disk and identical(self, old self)
  }

  @delete(edit disk, in_wastebasket(name)) catch :not_found {}
}

// This walks the chain, since a damaged letter may hold fewer clusters than its size calls for.
fn Volume.clusters_held(self, disk: Disk, title: Title) -> Size {
  proved require @is_mounted_on(disk)
  claim never panics
  claim result == state_on(disk, @layout).clusters_under(title)

  slot = @find(disk, Key.of(title)) else return 0
  chains.length_from(disk, @layout, directory.load(disk, @layout, slot).first)
}

// What a revise or a restore leaves for the next mount, wherever it's ejected.
pub spec fn Volume.changes_only_name(
  self,
  earlier: Volume,
  was: Disk,
  disk: Disk,
  name: [u8],
) -> Bool {
  due = after_settling(state_on(disk, @layout))
  @layout == earlier.layout
    and @layout.keeps_labels(was, disk)
    and has_sound_table(disk, @layout, :first)
    and not has_bad_slot(due.contents)
    and due.leaves_other_names_in(state_on(was, @layout), name)
}

// What the name will have once any leaving letter has been settled.
pub spec fn Volume.namesakes_due(self, disk: Disk, name: [u8]) -> Namesakes {
  after_settling(state_on(disk, @layout)).namesakes(name)
}
