// A mounted disk's letters and free space.
//
// Every change keeps one thing true between any two writes: each entry in the directory leads to a
// chain that's whole in both tables, and to its text. So a chain is recorded before its entry is
// written, and is freed only once its entry is gone. The worst that an ejection can leave is a
// chain with no entry, which the next mount reclaims.

part proofs/volume

import crc { crc32_of }
import ./catalog { Catalog }
import ./chains {
  Chains, are_distinct, chain_from, is_chain, is_free_list, is_on, is_path, is_split,
}
import ./directory {
  Contents, Entry, Place, Title, contents_on, entry_at, has_letter, in_wastebasket, is_storable,
  max_name_size, on_desk,
}
import ./disk { Disk }
import ./fat { Link, links_on, tables_agree }
import ./handover { after_settling, can_hand_over, handed_over, is_settled }
import ./links
import ./layout { Cluster, Layout, Slot, cluster_size, clusters_for }
import ./listing { Listing, listings_of, lists_letters }
import ./names { Filed, Key, are_in, has_title }
import ./problem { Problem }
import ./rules {
  Lookup, Namesakes, State, has_lost_entry, has_sound_table, is_in_order, is_titled, length_of,
  slot_titled, spares_others, state_on,
}
import ./texts { data_on, differ_only_on, is_cluster_unchanged, text_in }

pub data Volume { layout: Layout, chains: Chains, catalog: Catalog }

pub fn Volume.save(edit self, edit disk: Disk, name: Str, text: [u8]) fails Problem {
  spec title = on_desk(name)
  spec earlier = state_on(old disk, old @layout)

  proved require @is_mounted_on(disk)
  claim never panics except [Disk.count_write]
  claim fails or disk.is_still_in(old disk)
  claim @survives(old self, old disk, disk)
    and state_on(disk, @layout).leaves_others_in(earlier, title)

  // Wherever it's ejected, the letter is entirely old or entirely new.
  claim state_on(disk, @layout).look_up(title) == :whole(text)
    or (fails and state_on(disk, @layout).look_up(title) == earlier.look_up(title))
  claim if succeeds { @is_mounted_on(disk) }

  // It's refused just when it has to be, and then it changes nothing.
  claim if earlier.refusal_to_save(name, text) is some(refusal) {
    fails problem and problem == refusal and disk == old disk and identical(self, old self)
  } else {
    succeeds or (fails :ejected and disk.is_ejected())
  }

  // The text goes first, then one table, then the other, and then the entry.
  claim before links.store(_, _, twin, _, _) {
    texts.store returned _ and (twin == :first or links.store(twin: :first) returned _)
  }

  claim before directory.store(_, _, _, _) { links.store(twin: :second) returned _ }
  claim if succeeds { directory.store returned _ }

  // The old chain isn't freed while the directory still leads to it.
  claim before Chains.release(_, _, _, _) { directory.store returned _ }

  // However it ends, it has only written to clusters that were free.
  claim every cluster in 0..old @layout.cluster_count {
    (old @chains).free.has(u32(cluster))
      or is_cluster_unchanged(data_on(old disk, old @layout), data_on(disk, old @layout), cluster)
  }

  proof nothing_shows_yet(earlier, earlier, title)
  proof free_list_counts_free_links(@chains.free, earlier.links)
  if not (1 <= name.size <= max_name_size) { fail :bad_name }
  if clusters_for(text.size) > @chains.free.size { fail :disk_full }
  key = Key.of(on_desk(name))
  Pending { slot, entry, replaced } = @write_text(edit disk, key, text)
  spec written = state_on(disk, @layout)
  proof nothing_shows_yet(earlier, written, title)

  // This one write turns the old letter into the new one.
  directory.store(edit disk, @layout, slot, :letter(entry))
  proof switch_is_whole(written, state_on(disk, @layout), slot, title, @chains.chain)
  proof others_stay_untouched(earlier, written, state_on(disk, @layout), slot, title)
  prove state_on(disk, @layout).look_up(title) == :whole(text)
  @catalog.enter(disk, @layout, key, slot, entry.first)
  prove @knows(disk)
  @release(edit disk, replaced)
  @prefetch_free(disk, :save_ends)
}

pub fn Volume.delete(edit self, edit disk: Disk, title: Title) fails Problem {
  spec earlier = state_on(old disk, old @layout)

  proved require @is_mounted_on(disk)
  claim never panics except [Disk.count_write]
  claim fails or disk.is_still_in(old disk)
  claim @survives(old self, old disk, disk)
    and state_on(disk, @layout).leaves_others_in(earlier, title)

  // Wherever it's ejected, the letter is as it was or is gone.
  claim state_on(disk, @layout).look_up(title) is :missing
    or (fails and state_on(disk, @layout).look_up(title) == earlier.look_up(title))
  claim if succeeds { @is_mounted_on(disk) }
  claim if earlier.look_up(title) is :missing {
    fails :not_found and disk == old disk and identical(self, old self)
  } else {
    succeeds or (fails :ejected and disk.is_ejected())
  }

  claim before Chains.release(_, _, _, _) { directory.store returned _ }
  claim data_on(disk, @layout) == data_on(old disk, @layout)
  claim if succeeds { @has_room_of(old self, old disk, disk, title) }

  key = Key.of(title)
  slot = @find(disk, key) else fail :not_found
  first = directory.load(disk, @layout, slot).first
  directory.store(edit disk, @layout, slot, :vacant)
  proof switch_is_whole(earlier, state_on(disk, @layout), slot, title, [])
  proof others_stay_untouched(earlier, earlier, state_on(disk, @layout), slot, title)
  @catalog.remove(key, slot)
  prove @knows(disk)
  @release(edit disk, first)
}

pub fn Volume.discard(edit self, edit disk: Disk, name: Str) fails Problem {
  spec earlier = state_on(old disk, old @layout)
  spec had = earlier.namesakes(name)

  proved require @is_mounted_on(disk)
  claim never panics except [Disk.count_write]
  claim fails or disk.is_still_in(old disk)
  claim @survives(old self, old disk, disk)
    and state_on(disk, @layout).leaves_other_names_in(earlier, name)
  claim if succeeds {
    @is_mounted_on(disk) and state_on(disk, @layout).namesakes(name) == had.replaced_by(:missing)
  } else {
    state_on(disk, @layout).namesakes(name).at_most_displaces(had)
  }

  claim if had.letter is :missing {
    fails :not_found and disk == old disk and identical(self, old self)
  } else if had.has_only_draft_whole() {
    fails :damaged and disk == old disk and identical(self, old self)
  } else {
    succeeds or (fails :ejected and disk.is_ejected())
  }

  slot = @find(disk, Key.of(on_desk(name))) else fail :not_found

  // A damaged letter mustn't displace the only good copy.
  if not @reads(disk, on_desk(name)) and @reads(disk, in_wastebasket(name)) { fail :damaged }
  @displace(edit disk, name)
  @retitle(edit disk, slot, on_desk(name), in_wastebasket(name))
}

// After an ejection, the catalog may be behind the directory.
pub fn Volume.revise(edit self, edit disk: Disk, name: Str, text: [u8]) fails Problem {
  spec earlier = state_on(old disk, old @layout)
  spec had = earlier.namesakes(name)

  proved require @is_mounted_on(disk)
  claim never panics except [Disk.count_write]
  claim fails or disk.is_still_in(old disk)
  claim @changes_only_name(old self, old disk, disk, name)
  claim if succeeds { @is_mounted_on(disk) and @survives(old self, old disk, disk) }
  claim @namesakes_due(disk, name) == had.revised_to(text)
    or (fails and @namesakes_due(disk, name) == had)
    or (fails
      and not earlier.has_room_for(text)
      and @namesakes_due(disk, name).at_most_displaces(had))
  claim if earlier.refusal_to_revise(name, text) is some(refusal) {
    fails problem and problem == refusal and disk == old disk and identical(self, old self)
  } else if had.letter == :whole(text) {
    succeeds and disk == old disk
  } else {
    succeeds or (fails :ejected and disk.is_ejected())
  }

  proof agreement_leaves_none_lost(@catalog, earlier.contents)
  proof free_list_counts_free_links(@chains.free, earlier.links)
  outgoing = @find(disk, Key.of(on_desk(name))) else {
    @save(edit disk, name, text)
    return
  }

  // A repeat would only put a copy of the letter in its draft's place. As in a discard, a damaged
  // letter mustn't displace the only good copy.
  if @whole_text(disk, on_desk(name)) is some(current) {
    if current == text { return }
  } else if @reads(disk, in_wastebasket(name)) {
    fail :damaged
  }

  // The draft only goes first if the text needs its clusters, and will then fit.
  shortfall = clusters_for(text.size) - @chains.free.size
  if shortfall > 0 {
    if shortfall > @clusters_held(disk, in_wastebasket(name)) { fail :disk_full }
    @displace(edit disk, name)
  }

  // The new entry is written over that of any draft, so the one write that makes the change is also
  // what displaces that.
  spec ready = state_on(disk, @layout)
  proof agreement_leaves_none_lost(@catalog, ready.contents)
  prove is_home_of(ready.contents, outgoing, on_desk(name))
  Pending { slot, entry, replaced } = @write_text(edit disk, Key.of(in_wastebasket(name)), text)
  revision = entry.moved_to(:desk)
  spec written = state_on(disk, @layout)
  spec revised = State {
    ..written,
    contents: handed_over(written.contents, outgoing, slot, revision),
  }

  prove written.namesakes(name) == ready.namesakes(name)
  proof revision_is_whole(written, outgoing, slot, revision, @chains.chain)
  prove has_replaced(ready, revised, name, :whole(text))
  @hand_over(edit disk, outgoing, slot, revision)
  @release(edit disk, replaced)
}

// This walks the chain, since a damaged letter may hold fewer clusters than its size calls for.
fn Volume.clusters_held(self, disk: Disk, title: Title) -> Size {
  proved require @is_mounted_on(disk)
  claim never panics
  claim result == state_on(disk, @layout).clusters_under(title)

  slot = @find(disk, Key.of(title)) else return 0
  chains.length_from(disk, @layout, directory.load(disk, @layout, slot).first)
}

// Discards the letter in the outgoing slot, and puts `entry` on the desk in its stead. That goes in
// the slot that's meant for the draft.
fn Volume.hand_over(edit self, edit disk: Disk, outgoing: Slot, incoming: Slot, entry: Entry)
    fails Problem {
  spec earlier = state_on(old disk, old @layout)
  spec revised = State {
    ..earlier,
    contents: handed_over(earlier.contents, outgoing, incoming, entry),
  }

  proved require @knows(disk),
    is_storable(:letter(entry)),
    can_hand_over(earlier.contents, outgoing, incoming, entry)
  proved require @catalog.names.filed.get(outgoing) == entry.title
  proved require @catalog.is_meant_for(@layout, incoming, in_wastebasket(entry.title.name))
  claim never panics except [Disk.count_write]
  claim fails or disk.is_still_in(old disk)
  claim identical(self, Volume { ..old self, catalog: @catalog })
    and @layout.changes_only(old disk, disk, :directory)
  claim if succeeds {
    @knows(disk) and state_on(disk, @layout) == revised
  } else {
    fails :ejected and disk.is_ejected()
  }

  claim after_settling(state_on(disk, @layout)) == revised
    or (fails and after_settling(state_on(disk, @layout)) == earlier)

  name = entry.title.name
  outgoing_first = directory.load(disk, @layout, outgoing).first
  handover.hand_over(edit disk, @layout, outgoing, incoming, entry)
  if @catalog.next_vacant(@layout) == incoming {
    key = Key.of(entry.title)
    @catalog.retitle(key, Key.of(in_wastebasket(name)), outgoing, outgoing_first)
    prove @catalog.next_vacant(@layout) == incoming
    @catalog.add(disk, @layout, key, entry.first)
  } else {
    @catalog.exchange(name, outgoing, outgoing_first, incoming, entry.first)
  }
}

// After an ejection, the catalog may be behind the directory.
pub fn Volume.restore(edit self, edit disk: Disk, name: Str) fails Problem {
  spec had = state_on(old disk, old @layout).namesakes(name)

  proved require @is_mounted_on(disk)
  claim never panics except [Disk.count_write]
  claim fails or disk.is_still_in(old disk)
  claim @changes_only_name(old self, old disk, disk, name)
  claim if succeeds { @is_mounted_on(disk) and @survives(old self, old disk, disk) }
  claim @namesakes_due(disk, name) == had.replaced_by(had.discarded)
    or (fails and @namesakes_due(disk, name) == had)
  claim if had.discarded is :missing {
    fails :not_found and disk == old disk and identical(self, old self)
  } else {
    succeeds or (fails :ejected and disk.is_ejected())
  }

  proof agreement_leaves_none_lost(@catalog, contents_on(disk, @layout))
  incoming = @find(disk, Key.of(in_wastebasket(name))) else fail :not_found
  if @find(disk, Key.of(on_desk(name))) is some(outgoing) {
    @exchange(edit disk, name, outgoing, incoming)
  } else {
    @retitle(edit disk, incoming, in_wastebasket(name), on_desk(name))
  }
}

// Has a letter and the discarded one of its name change places.
fn Volume.exchange(edit self, edit disk: Disk, name: Str, outgoing: Slot, incoming: Slot)
    fails Problem {
  spec earlier = state_on(old disk, old @layout)
  spec had = earlier.namesakes(name)

  proved require @is_mounted_on(disk)
  proved require @catalog.names.filed.get(outgoing) == on_desk(name),
    @catalog.names.filed.get(incoming) == in_wastebasket(name)
  claim never panics except [Disk.count_write]
  claim fails or disk.is_still_in(old disk)
  claim @changes_only_name(old self, old disk, disk, name)
  claim @namesakes_due(disk, name) == had.replaced_by(had.discarded)
    or (fails and @namesakes_due(disk, name) == had)
  claim if succeeds {
    @is_mounted_on(disk) and @survives(old self, old disk, disk)
  } else {
    fails :ejected and disk.is_ejected()
  }

  proof agreement_leaves_none_lost(@catalog, earlier.contents)
  prove is_home_of(earlier.contents, outgoing, on_desk(name))
    and is_home_of(earlier.contents, incoming, in_wastebasket(name))
  Entry { first, size, checksum, damage, .. } = directory.load(disk, @layout, incoming)
  entry = Entry { title: on_desk(name), first, size, checksum, damage }
  proof exchange_is_whole(earlier, outgoing, incoming, entry, [])
  @hand_over(edit disk, outgoing, incoming, entry)
}

// Purges the discarded letter of this name, if there's one.
fn Volume.displace(edit self, edit disk: Disk, name: Str) fails Problem {
  spec earlier = state_on(old disk, old @layout)

  proved require @is_mounted_on(disk), earlier.namesakes(name).letter is not :missing
  proved require not earlier.namesakes(name).has_only_draft_whole()
  claim never panics except [Disk.count_write]
  claim fails or disk.is_still_in(old disk)
  claim @survives(old self, old disk, disk)
    and state_on(disk, @layout).leaves_other_names_in(earlier, name)
    and state_on(disk, @layout).leaves_others_in(earlier, in_wastebasket(name))
  claim state_on(disk, @layout).namesakes(name).at_most_displaces(earlier.namesakes(name))
  claim if succeeds {
    @is_mounted_on(disk)
      and state_on(disk, @layout).namesakes(name).discarded is :missing
      and @has_room_of(old self, old disk, disk, in_wastebasket(name))
  } else {
    fails :ejected and disk.is_ejected()
  }

  claim if earlier.namesakes(name).discarded is :missing {
    succeeds and disk == old disk and identical(self, old self)
  }

  @delete(edit disk, in_wastebasket(name)) catch :not_found {}
}

pub fn Volume.rename(edit self, edit disk: Disk, name: Str, new_name: Str) fails Problem {
  spec earlier = state_on(old disk, old @layout)

  proved require @is_mounted_on(disk)
  claim never panics except [Disk.count_write]
  claim fails or disk.is_still_in(old disk)
  claim @survives(old self, old disk, disk)
    and state_on(disk, @layout).at_most_renames(earlier, name, new_name)
  claim if succeeds {
    @is_mounted_on(disk)
      and state_on(disk, @layout).has_renamed(earlier, name, new_name, [:wastebasket, :desk])
  } else {
    state_on(disk, @layout) == earlier
      or state_on(disk, @layout).has_renamed(earlier, name, new_name, [:wastebasket])
  }

  claim if earlier.refusal_to_rename(name, new_name) is some(refusal) {
    fails problem and problem == refusal and disk == old disk and identical(self, old self)
  } else if new_name == name {
    succeeds and disk == old disk
  } else {
    succeeds or (fails :ejected and disk.is_ejected())
  }

  slot = @find(disk, Key.of(on_desk(name))) else fail :not_found
  if not (1 <= new_name.size <= max_name_size) { fail :bad_name }
  if new_name == name { return }
  if @has(disk, on_desk(new_name)) { fail :name_taken }

  // The discarded letter goes first, so the rename is complete once the letter has its new name.
  if @find(disk, Key.of(in_wastebasket(name))) is some(draft) {
    // Two discarded letters can't share the name, and neither may be lost.
    if @has(disk, in_wastebasket(new_name)) { fail :name_taken }
    @retitle(edit disk, draft, in_wastebasket(name), in_wastebasket(new_name))
  }

  @retitle(edit disk, slot, on_desk(name), on_desk(new_name))
}

// Gives the letter in this slot a title that no other has, in one write.
fn Volume.retitle(edit self, edit disk: Disk, slot: Slot, from: Title, to: Title) fails Problem {
  spec earlier = state_on(old disk, old @layout)

  proved require @is_mounted_on(disk), 1 <= to.name.size <= max_name_size, is_utf8(to.name)
  proved require is_titled(earlier.contents, slot, from), earlier.look_up(to) is :missing
  claim never panics except [Disk.count_write]
  claim fails or disk.is_still_in(old disk)
  claim @survives(old self, old disk, disk)
  claim if to.place == from.place {
    state_on(disk, @layout).at_most_renames(earlier, from.name, to.name)
  }

  claim if succeeds {
    @is_mounted_on(disk) and has_moved(earlier, state_on(disk, @layout), from, to)
  } else {
    fails :ejected and disk.is_ejected() and state_on(disk, @layout) == earlier
  }

  prove is_home_of(earlier.contents, slot, from) and @catalog.names.filed.get(slot) == from
  first = directory.load(disk, @layout, slot).first
  directory.retitle(edit disk, @layout, slot, to)
  proof move_is_whole(earlier, state_on(disk, @layout), slot, from, to, [])
  @catalog.retitle(Key.of(from), Key.of(to), slot, first)
}

pub fn Volume.read(self, disk: Disk, title: Title) -> List<u8> fails Problem {
  proved require @is_mounted_on(disk)
  claim never panics
  claim match state_on(disk, @layout).look_up(title) {
    :whole(whole) => succeeds and result == whole
    :damaged(_) => fails :damaged
    :missing => fails :not_found
    :tangled => false
  }

  entry = @entry_of(disk, title)
  text = texts.load(disk, @layout, entry)
  @prefetch_free(disk, :read_checks_text)
  if text.size != entry.size or crc.crc32(0, text) != entry.checksum { fail :damaged }
  text
}

// Returns none where `read` would fail.
fn Volume.whole_text(self, disk: Disk, title: Title) -> List<u8>? {
  proved require @is_mounted_on(disk)
  claim never panics
  claim match state_on(disk, @layout).look_up(title) {
    :whole(whole) => result is some(text) and text == whole
    :damaged(_) | :missing => result is none
    :tangled => false
  }

  some(@read(disk, title)) catch _ { none }
}

inline fn Volume.reads(self, disk: Disk, title: Title) -> Bool {
  @whole_text(disk, title) is not none
}

pub fn Volume.salvage(self, disk: Disk, title: Title) -> List<u8> fails Problem {
  proved require @is_mounted_on(disk)
  claim never panics
  claim match state_on(disk, @layout).look_up(title) {
    :whole(text) | :damaged(text) => succeeds and result == text
    :missing => fails :not_found
    :tangled => false
  }

  texts.load(disk, @layout, @entry_of(disk, title))
}

inline fn Volume.has(self, disk: Disk, title: Title) -> Bool {
  @find(disk, Key.of(title)) is not none
}

fn Volume.find(self, disk: Disk, key: Key) -> Slot? {
  spec contents = contents_on(disk, @layout)

  proved require @knows(disk), key.is_right()
  proved require every cluster in @chains.free { cluster < @layout.cluster_count }
  claim never panics
  claim if result is some(slot) {
    slot_titled(contents, key.title) == Int(slot)
      and is_home_of(contents, slot, key.title)
      and @catalog.names.filed.get(slot) == key.title
  } else {
    slot_titled(contents, key.title) is none and not has_title(@catalog.names.filed, key.title)
  }

  if @catalog.names.guess(@layout, key) is some((slot, first)) {
    directory.prefetch(disk, @layout, slot)
    links.prefetch_next(disk, @layout, first)
    @prefetch_free(disk, :name_is_sought)
  }

  @catalog.names.find(disk, @layout, key)
}

// The text's start is fetched at the same time as the entry.
fn Volume.entry_of(self, disk: Disk, title: Title) -> Entry fails Problem {
  spec state = state_on(disk, @layout)

  proved require @is_mounted_on(disk)
  claim never panics
  claim if slot_titled(state.contents, title) is some(slot) {
    succeeds
      and entry_at(state.contents, slot) == result
      and state.has_own_chain(slot)
      and is_path(state.links, result.first, chain_from(state.links, result.first))
  } else {
    fails :not_found
  }

  key = Key.of(title)
  @catalog.names.prefetch(key)
  @prefetch_free(disk, :read_starts)
  if @catalog.names.guess(@layout, key) is some((slot, first)) {
    directory.prefetch(disk, @layout, slot)
    texts.prefetch_start(disk, @layout, first)
  }

  directory.load(disk, @layout, @catalog.names.find(disk, @layout, key) else fail :not_found)
}

pub fn Volume.list(self, disk: Disk, place: Place) -> List<Listing> {
  proved require @knows(disk)
  claim never panics
  claim lists_letters(result, contents_on(disk, @layout), place)

  proof index_has_every_title(@catalog.names.filed, contents_on(disk, @layout))
  proof catalog.order_has_every_letter(@catalog)
  @catalog.with_sorted(disk, @layout, slots => listings_of(disk, @layout, slots, place))
}

// A text's entry, which has yet to be written, and the slot that it's for. `replaced` starts the
// chain of any letter that's there now.
data Pending { slot: Slot, entry: Entry, replaced: Cluster? }

// The first half of a save or a revise, which changes no letter. It picks the slot that has this
// title, or else a vacant one, and writes the text for that.
inline fn Volume.write_text(edit self, edit disk: Disk, key: Key, text: [u8]) -> Pending
    fails Problem {
  spec earlier = state_on(old disk, old @layout)

  proved require @is_mounted_on(disk), clusters_for(text.size) <= @chains.free.size
  proved require key.is_right(), 1 <= key.title.name.size <= max_name_size
  claim never panics except [Disk.count_write]
  claim fails or disk.is_still_in(old disk)
  claim @is_unseen(old self, old disk, disk)
  claim every cluster in 0..@layout.cluster_count {
    (old @chains).free.has(u32(cluster))
      or is_cluster_unchanged(earlier.sectors, data_on(disk, @layout), cluster)
  }

  claim if earlier.look_up(key.title) is :missing and not earlier.contents.has(:vacant) {
    fails :directory_full and disk == old disk and identical(self, old self)
  } else {
    succeeds or (fails :ejected and disk.is_ejected())
  }

  claim if succeeds {
    is_home_of(earlier.contents, result.slot, key.title)
      and @catalog.is_meant_for(@layout, result.slot, key.title)
      and result.replaced == entry_at(earlier.contents, result.slot)?.first
  }

  claim if succeeds {
    result.entry == Entry {
      title: key.title,
      first: @chains.chain.first(),
      size: u32.wrap(text.size),
      checksum: crc32_of(0, text),
    }
      and result.entry.size == text.size
      and @has_loose_text(disk, result.slot, text)
  }

  proof nothing_shows_yet(earlier, earlier, key.title)
  proof free_list_counts_free_links(@chains.free, earlier.links)
  @catalog.names.prefetch(key)
  @prefetch_free(disk, :save_starts)
  checksum = crc.crc32(0, text)
  found = @find(disk, key)
  slot = found else @catalog.next_vacant(@layout) else fail :directory_full
  replaced = if found is none { none } else { directory.load(disk, @layout, slot).first }
  proof if found is none { unfiled_slot_is_vacant(@catalog, earlier.contents, slot) }

  @write_chain(edit disk, slot, text)
  entry = Entry { title: key.title, first: @chains.chain.first(), size: u32(text.size), checksum }
  Pending { slot, entry, replaced }
}

// Puts a text in a new chain for this slot. No entry leads to it yet.
fn Volume.write_chain(edit self, edit disk: Disk, slot: Slot, text: [u8]) fails Problem {
  spec earlier = state_on(old disk, old @layout)

  proved require @is_mounted_on(disk),
    slot < @layout.slot_count(),
    clusters_for(text.size) <= @chains.free.size
  claim fails or disk.is_still_in(old disk)
  claim @is_unseen(old self, old disk, disk) by {
    unheld_writes_are_unseen(earlier, state_on(disk, @layout), old @chains.free)
  }

  claim every cluster in 0..@layout.cluster_count {
    (old @chains).free.has(u32(cluster))
      or is_cluster_unchanged(earlier.sectors, data_on(disk, @layout), cluster)
  }

  claim if succeeds {
    @has_loose_text(disk, slot, text)
  } else {
    fails :ejected and disk.is_ejected()
  }

  @chains.allocate(clusters_for(text.size))
  texts.store(edit disk, @layout, @chains.chain, text)
  links.record(edit disk, @layout, slot, @chains)
  proof unheld_writes_are_unseen(earlier, state_on(disk, @layout), old @chains.free)
  proof new_chain_is_loose(
    earlier,
    state_on(disk, @layout),
    old @chains.free,
    @chains.free,
    @chains.chain,
  )
}

// Frees the chain of an entry that's no longer in the directory.
fn Volume.release(edit self, edit disk: Disk, first: Cluster?) fails Problem {
  spec earlier = state_on(old disk, old @layout)
  spec loose = chain_from(earlier.links, first)

  proved require @layout.fits(disk),
    is_path(earlier.links, first, loose),
    @is_in_order_but_for(disk, loose)
  claim fails or disk.is_still_in(old disk)
  claim @is_unseen(old self, old disk, disk) by {
    unheld_writes_are_unseen(earlier, state_on(disk, @layout), loose)
  }

  claim data_on(disk, @layout) == earlier.sectors
  claim if succeeds {
    is_in_order(disk, @layout, @chains.free)
      and @chains.free.size == old @chains.free.size + loose.size
  } else {
    fails :ejected and disk.is_ejected()
  }

  @chains.release(disk, @layout, first)
  links.record(edit disk, @layout, none, @chains)
  proof unheld_writes_are_unseen(earlier, state_on(disk, @layout), loose)
  proof freed_chain_is_gone(earlier, state_on(disk, @layout), old @chains.free, @chains.free, loose)
}

// The moments between one save's text and the next's when memory would otherwise be idle, or
// fetching a single line. They're in the order of a save, a read and another save. Each is used to
// fetch the cluster at a different position in the next chain to be allocated.
table Lull         | position: Size {
  save_ends        | 0
  read_starts      | 1
  read_checks_text | 2
  save_starts      | 3
  name_is_sought   | 4
}

inline fn Volume.prefetch_free(self, disk: Disk, lull: Lull) {
  proved require every cluster in @chains.free { cluster < @layout.cluster_count }
  claim never panics

  texts.prefetch(
    disk,
    @layout,
    @chains.free.get(@chains.free.size - 1 - lull.position),
    cluster_size,
  )
}

// Whether its catalog agrees with the disk's directory. That holds even after an ejection.
pub spec fn Volume.knows(self, disk: Disk) -> Bool {
  @layout.fits(disk) and @catalog.agrees_with(contents_on(disk, @layout))
}

pub spec fn Volume.is_mounted_on(self, disk: Disk) -> Bool {
  @knows(disk) and is_in_order(disk, @layout, @chains.free)
}

// What a save or a delete leaves for the next mount, wherever it's ejected.
pub spec fn Volume.survives(self, earlier: Volume, was: Disk, disk: Disk) -> Bool {
  claim if result {
    not has_lost_entry(contents_on(disk, @layout)) and is_settled(contents_on(disk, @layout))
  } by {
    agreement_leaves_none_lost(@catalog, contents_on(disk, @layout))
  }

  @layout == earlier.layout
    and @layout.keeps_labels(was, disk)
    and @knows(disk)
    and has_sound_table(disk, @layout, :first)
}

// Whether the clusters and the slot of any letter that had this title are free now.
pub spec fn Volume.has_room_of(self, earlier: Volume, was: Disk, disk: Disk, title: Title) -> Bool {
  @chains.free.size == earlier.chains.free.size + state_on(was, @layout).clusters_under(title)
    and (state_on(was, @layout).look_up(title) is :missing
      or contents_on(disk, @layout).has(:vacant))
}

// What a revise or a restore leaves for the next mount, wherever it's ejected.
pub spec fn Volume.changes_only_name(
  self,
  earlier: Volume,
  was: Disk,
  disk: Disk,
  name: [u8],
) -> Bool {
  due = after_settling(state_on(disk, @layout))
  @layout == earlier.layout
    and @layout.keeps_labels(was, disk)
    and has_sound_table(disk, @layout, :first)
    and not has_lost_entry(due.contents)
    and due.leaves_other_names_in(state_on(was, @layout), name)
}

// What the name will have once any leaving letter has been settled.
pub spec fn Volume.namesakes_due(self, disk: Disk, name: [u8]) -> Namesakes {
  after_settling(state_on(disk, @layout)).namesakes(name)
}

// Whether what one title had is now under the other, and every other title has what it had.
spec fn has_moved(earlier: State, later: State, from: Title, to: Title) -> Bool {
  later.look_up(from) is :missing
    and later.look_up(to) == earlier.look_up(from)
    and every other: Title {
      other == from or other == to or later.look_up(other) == earlier.look_up(other)
    }
}
