// Why each of a volume's calls is safe between any two writes.
//
// In a save, a delete or a revise, there's at most one loose chain, which has links but no entry:
// first the new one, and after the entry is switched, the old one. The other changes only move
// titles, and the second half is about those.
part of volume

spec fn is_tidy_but_for(state: State, loose: [Cluster]) -> Bool {
  state.have_own_chains() and every cluster, link in state.links {
    is_on(loose, cluster) == (link is not none and not state.is_held(cluster))
  }
}

spec fn Volume.is_in_order_but_for(self, disk: Disk, loose: [Cluster]) -> Bool {
  has_sound_table(disk, @layout, :first)
    and tables_agree(disk, @layout)
    and is_tidy_but_for(state_on(disk, @layout), loose)
    and is_free_list(@chains.free, links_on(disk, @layout))
}

// Whether the loose chain is the one that was last allocated, and holds this text for this slot.
spec fn Volume.has_loose_text(self, disk: Disk, slot: Slot, text: [u8]) -> Bool {
  @is_in_order_but_for(disk, @chains.chain)
    and is_chain(links_on(disk, @layout), slot, @chains.chain.first(), @chains.chain)
    and @chains.chain.size == clusters_for(text.size)
    and text_in(data_on(disk, @layout), @chains.chain, text.size) == text
}

// Whether nothing has changed that a letter or the next mount depends on.
spec fn Volume.is_unseen(self, earlier: Volume, was: Disk, disk: Disk) -> Bool {
  identical(self, Volume { ..earlier, chains: @chains })
    and @layout.keeps_labels(was, disk)
    and has_sound_table(disk, @layout, :first)
    and contents_on(disk, @layout) == contents_on(was, @layout)
    and spares_others(state_on(was, @layout), state_on(disk, @layout), -1)
    and state_on(disk, @layout).has_same_letters_as(state_on(was, @layout))
}

// Whether this slot is vacant or has this title, and no other has it.
spec fn is_home_of(contents: [Contents], slot: Int, title: Title) -> Bool {
  0 <= slot < contents.size
    and (contents[slot] is :vacant or is_titled(contents, slot, title))
    and every other in 0..contents.size { other == slot or not is_titled(contents, other, title) }
}

proof fn index_has_every_title(filed: Filed, contents: [Contents]) {
  require contents.size <= 1 << 32, are_in(filed, contents)
  require every slot in 0..contents.size { filed.has(u32.wrap(slot)) or contents[slot] is :vacant }
  claim every slot in 0..contents.size {
    filed.get(u32.wrap(slot)) == entry_at(contents, slot)?.title
  }
}

pub proof fn agreement_leaves_none_bad(letters: Catalog, contents: [Contents]) {
  require contents.size <= 1 << 32, letters.agrees_with(contents)
  claim not has_bad_slot(contents) and is_settled(contents)
}

pub proof fn free_list_counts_free_links(free: [Cluster], table: [Link?]) {
  require is_free_list(free, table), table.size <= 1 << 32
  claim free.size == table.count(link => link is none)

  listed = free_below(table, table.size)
  pigeonhole(free, cluster => cluster, listed)
  pigeonhole(listed, cluster => cluster, free)
}

spec fn free_below(table: [Link?], count: Int) -> [Cluster] {
  require 0 <= count <= table.size <= 1 << 32
  claim result.size == table[..count].count(link => link is none)
    and is_free_list(result, table[..count])

  if count == 0 { return [] }
  lower = free_below(table, count - 1)
  if table[count - 1] is none { lower + [u32(count - 1)] } else { lower }
}

proof fn unheld_writes_are_unseen(earlier: State, later: State, unheld: [Cluster]) {
  require earlier.have_own_chains(),
    earlier.contents.size <= 1 << 32,
    every cluster in unheld { not earlier.is_held(cluster) }
  require later.contents == earlier.contents,
    later.links.size == earlier.links.size,
    differ_only_on(unheld, earlier.sectors, later.sectors)
  require every cluster, link in earlier.links {
    is_on(unheld, cluster) or later.links[cluster] == link
  }

  claim spares_others(earlier, later, -1)
    and later.has_same_letters_as(earlier)
    and later.have_own_chains()
  claim every cluster in 0..earlier.links.size {
    later.is_held(cluster) == earlier.is_held(cluster)
  }

  rules.unheld_clusters_are_unseen(earlier, later)
}

proof fn new_chain_is_loose(
  earlier: State,
  later: State,
  was_free: [Cluster],
  free: [Cluster],
  chain: [Cluster],
) {
  require earlier.is_tidy(),
    is_free_list(was_free, earlier.links),
    is_split(was_free, free, chain),
    are_distinct(free)
  require later.have_own_chains(),
    later.links.size == earlier.links.size,
    is_path(later.links, chain.first(), chain)
  require every cluster, link in earlier.links {
    (is_on(chain, cluster) or later.links[cluster] == link)
      and later.is_held(cluster) == earlier.is_held(cluster)
  }

  claim is_tidy_but_for(later, chain) and is_free_list(free, later.links)
}

proof fn freed_chain_is_gone(
  earlier: State,
  later: State,
  was_free: [Cluster],
  free: [Cluster],
  chain: [Cluster],
) {
  require is_tidy_but_for(earlier, chain),
    is_free_list(was_free, earlier.links),
    is_split(free, was_free, chain),
    are_distinct(free)
  require later.have_own_chains(),
    later.links.size == earlier.links.size,
    links.is_recorded(later.links, none, chain)
  require every cluster, link in earlier.links {
    (is_on(chain, cluster) or later.links[cluster] == link)
      and later.is_held(cluster) == earlier.is_held(cluster)
  }

  claim later.is_tidy() and is_free_list(free, later.links)
}

// The one write to the directory gives the title its new text, or takes it away, and leaves the old
// chain loose in place of the new one.
proof fn switch_is_whole(earlier: State, later: State, slot: Int, title: Title, chain: [Cluster]) {
  spec replaced = entry_at(earlier.contents, slot)?.first

  require is_tidy_but_for(earlier, chain),
    is_home_of(earlier.contents, slot, title),
    is_switch(earlier, later, slot, title)
  require if entry_at(later.contents, slot) is some(entry) {
    is_chain(later.links, slot, entry.first, chain)
      and chain.size == length_of(entry)
      and crc32_of(0, text_in(later.sectors, chain, entry.size)) == entry.checksum
  } else {
    chain.is_empty()
  }

  claim is_tidy_but_for(later, chain_from(later.links, replaced))
    and is_path(later.links, replaced, chain_from(later.links, replaced))
  claim if entry_at(later.contents, slot) is some(entry) {
    later.look_up(title) == :whole(text_in(later.sectors, chain, entry.size))
  } else {
    later.look_up(title) is :missing
  }

  chains.path_is_followed(later.links, chain.first(), chain)
  prove earlier.has_own_chain(slot)
    and is_chain(later.links, slot, replaced, earlier.chain_of(slot))
}

// Whether just this slot has changed, and it's now vacant or has this title.
spec fn is_switch(earlier: State, later: State, slot: Int, title: Title) -> Bool {
  0 <= slot < earlier.contents.size
    and later.contents.size == earlier.contents.size
    and later
      == State { ..earlier, contents: earlier.contents.with_item_at(slot, later.contents[slot]) }
    and (later.contents[slot] is :vacant or is_titled(later.contents, slot, title))
}

proof fn nothing_shows_yet(earlier: State, later: State, title: Title) {
  require earlier.have_own_chains(),
    later == earlier or (spares_others(earlier, later, -1) and later.has_same_letters_as(earlier))
  claim later.leaves_others_in(earlier, title) and spares_others(earlier, later, -1)
}

proof fn others_are_untouched(earlier: State, later: State, slot: Int, title: Title) {
  require earlier.have_own_chains(), spares_others(earlier, later, slot)
  require not has_letter(earlier.contents, slot) or is_titled(earlier.contents, slot, title)
  require not has_letter(later.contents, slot) or is_titled(later.contents, slot, title)
  claim later.leaves_others_in(earlier, title)

  rules.other_letters_are_kept(earlier, later, slot)
  prove every other: Title {
    other == title or later.look_up(other) == earlier.look_up(other)
  } by {
    prove slot_titled(later.contents, other) == slot_titled(earlier.contents, other)
  }
}

// That holds after the switch, and however far the freeing of the old chain gets.
proof fn others_stay_untouched(
  earlier: State,
  written: State,
  switched: State,
  slot: Int,
  title: Title,
) {
  require earlier.have_own_chains(),
    spares_others(earlier, written, -1),
    earlier.contents.size <= 1 << 32
  require is_home_of(written.contents, slot, title), is_switch(written, switched, slot, title)
  claim every later: State {
    if spares_others(switched, later, -1) { later.leaves_others_in(earlier, title) }
  } by {
    others_are_untouched(earlier, later, slot, title)
  }

  rules.unheld_clusters_are_unseen(earlier, written)
}

// Why a move to or from the wastebasket, or to another name, keeps every text.

proof fn move_is_whole(
  earlier: State,
  later: State,
  slot: Int,
  from: Title,
  to: Title,
  loose: [Cluster],
) {
  require is_tidy_but_for(earlier, loose), is_home_of(earlier.contents, slot, from)
  require slot_titled(earlier.contents, to) is none, 1 <= to.name.size <= max_name_size
  require entry_at(earlier.contents, slot) is some(entry)
    and later == State {
      ..earlier,
      contents: earlier.contents.with_item_at(slot, :letter(Entry { ..entry, title: to })),
    }

  claim is_tidy_but_for(later, loose) and has_moved(earlier, later, from, to)

  rules.moves_change_no_text(earlier, later)
}

spec fn has_replaced(earlier: State, later: State, name: [u8], letter: Lookup) -> Bool {
  later.namesakes(name) == earlier.namesakes(name).replaced_by(letter)
    and later.leaves_other_names_in(earlier, name)
}

proof fn exchange_is_whole(
  earlier: State,
  outgoing: Int,
  incoming: Int,
  entry: Entry,
  loose: [Cluster],
) {
  spec name = entry.title.name
  spec later = State {
    ..earlier,
    contents: handed_over(earlier.contents, outgoing, incoming, entry),
  }

  require can_hand_over(earlier.contents, outgoing, incoming, entry)
  require is_tidy_but_for(earlier, loose), not has_bad_slot(earlier.contents)
  require is_home_of(earlier.contents, incoming, in_wastebasket(name)),
    entry_at(earlier.contents, incoming) == entry.moved_to(:wastebasket)

  claim is_tidy_but_for(later, loose) and not has_bad_slot(later.contents)
  claim has_replaced(earlier, later, name, earlier.namesakes(name).discarded)

  rules.moves_change_no_text(earlier, later)
  prove slot_titled(earlier.contents, on_desk(name)) == outgoing
    and slot_titled(later.contents, in_wastebasket(name)) == outgoing
  prove slot_titled(earlier.contents, in_wastebasket(name)) == incoming
    and slot_titled(later.contents, on_desk(name)) == incoming
  prove every other: Title {
    other.name == name or slot_titled(later.contents, other) == slot_titled(earlier.contents, other)
  }
}

proof fn unfiled_slot_is_vacant(letters: Catalog, contents: [Contents], slot: Slot) {
  require letters.agrees_with(contents), slot < contents.size, not letters.names.filed.has(slot)
  claim contents[slot] is :vacant and contents.has(:vacant)
}

// A revise's handover comes to the same as a save's switch in the wastebasket, and then a restore.
// It leaves any draft's chain loose.
proof fn revision_is_whole(
  written: State,
  outgoing: Int,
  incoming: Int,
  entry: Entry,
  chain: [Cluster],
) {
  spec name = entry.title.name
  spec text = text_in(written.sectors, chain, entry.size)
  spec displaced = entry_at(written.contents, incoming)?.first
  spec loose = chain_from(written.links, displaced)
  spec later = State {
    ..written,
    contents: handed_over(written.contents, outgoing, incoming, entry),
  }

  require can_hand_over(written.contents, outgoing, incoming, entry)
  require is_tidy_but_for(written, chain), not has_bad_slot(written.contents)
  require is_home_of(written.contents, incoming, in_wastebasket(name))
  require is_chain(written.links, incoming, entry.first, chain),
    chain.size == length_of(entry),
    crc32_of(0, text) == entry.checksum

  claim is_tidy_but_for(later, loose) and is_path(later.links, displaced, loose)
  claim not has_bad_slot(later.contents)
  claim has_replaced(written, later, name, :whole(text))

  switched = State {
    ..written,
    contents: written.contents.with_item_at(incoming, :letter(entry.moved_to(:wastebasket))),
  }

  switch_is_whole(written, switched, incoming, in_wastebasket(name), chain)
  others_are_untouched(written, switched, incoming, in_wastebasket(name))
  prove handed_over(switched.contents, outgoing, incoming, entry) == later.contents
  exchange_is_whole(switched, outgoing, incoming, entry, loose)
}

pub proof fn bad_entry_moves_nothing(healthy: State, worn: State, slot: Int, title: Title) {
  require healthy.have_own_chains(),
    not has_bad_slot(healthy.contents),
    slot_titled(healthy.contents, title) == slot
  require worn == State { ..healthy, contents: healthy.contents.with_item_at(slot, :unreadable) }
  claim worn.look_up(title) is :missing and worn.leaves_others_in(healthy, title)

  others_are_untouched(healthy, worn, slot, title)
}
