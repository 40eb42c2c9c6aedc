// Saving and deleting a letter, and the steps of those that a revise takes too.
part of volume

pub fn Volume.save(edit self, edit disk: Disk, name: Str, text: [u8]) fails Problem {
  spec title = on_desk(name)
  spec earlier = state_on(old disk, old @layout)

  proved require @is_mounted_on(disk)
  claim never panics except [Disk.count_write]
  claim fails or disk.is_still_in(old disk)
  claim @survives(old self, old disk, disk)
    and state_on(disk, @layout).leaves_others_in(earlier, title)

  // Wherever it's ejected, the letter is entirely old or entirely new.
  claim state_on(disk, @layout).look_up(title) == :whole(text)
    or (fails and state_on(disk, @layout).look_up(title) == earlier.look_up(title))
  claim if succeeds { @is_mounted_on(disk) }

  // It's refused just when it has to be, and then it changes nothing.
  claim if earlier.refusal_to_save(name, text) is some(refusal) {
    fails problem and problem == refusal and disk == old disk and identical(self, old self)
  } else {
    succeeds or (fails :ejected and disk.is_ejected())
  }

  // The text goes first, then one table, then the other, and then the entry.
  claim before links.store(_, _, twin, _, _) {
    texts.store returned _ and (twin == :first or links.store(twin: :first) returned _)
  }

  claim before directory.store(_, _, _, _) { links.store(twin: :second) returned _ }
  claim if succeeds { directory.store returned _ }

  // The old chain isn't freed while the directory still leads to it.
  claim before Chains.release(_, _, _, _) { directory.store returned _ }

  // However it ends, it has only written to clusters that were free.
  claim every cluster in 0..old @layout.cluster_count {
    (old @chains).free.has(u32(cluster))
      or is_cluster_unchanged(data_on(old disk, old @layout), data_on(disk, old @layout), cluster)
  }

  proof nothing_shows_yet(earlier, earlier, title)
  proof free_list_counts_free_links(@chains.free, earlier.links)
  if not (1 <= name.size <= max_name_size) { fail :bad_name }
  if clusters_for(text.size) > @chains.free.size { fail :disk_full }
  key = Key.of(on_desk(name))
  Pending { slot, entry, replaced } = @write_text(edit disk, key, text)
  spec written = state_on(disk, @layout)
  proof nothing_shows_yet(earlier, written, title)

  // This one write turns the old letter into the new one.
  directory.store(edit disk, @layout, slot, :letter(entry))
  proof switch_is_whole(written, state_on(disk, @layout), slot, title, @chains.chain)
  proof others_stay_untouched(earlier, written, state_on(disk, @layout), slot, title)
  prove state_on(disk, @layout).look_up(title) == :whole(text)
  @catalog.enter(disk, @layout, key, slot, entry.first)
  prove @knows(disk)
  @release(edit disk, replaced)
  @prefetch_free(disk, :save_ends)
}

pub fn Volume.delete(edit self, edit disk: Disk, title: Title) fails Problem {
  spec earlier = state_on(old disk, old @layout)

  proved require @is_mounted_on(disk)
  claim never panics except [Disk.count_write]
  claim fails or disk.is_still_in(old disk)
  claim @survives(old self, old disk, disk)
    and state_on(disk, @layout).leaves_others_in(earlier, title)

  // Wherever it's ejected, the letter is as it was or is gone.
  claim state_on(disk, @layout).look_up(title) is :missing
    or (fails and state_on(disk, @layout).look_up(title) == earlier.look_up(title))
  claim if succeeds { @is_mounted_on(disk) }
  claim if earlier.look_up(title) is :missing {
    fails :not_found and disk == old disk and identical(self, old self)
  } else {
    succeeds or (fails :ejected and disk.is_ejected())
  }

  claim before Chains.release(_, _, _, _) { directory.store returned _ }
  claim data_on(disk, @layout) == data_on(old disk, @layout)
  claim if succeeds { @has_room_of(old self, old disk, disk, title) }

  key = Key.of(title)
  slot = @find(disk, key) else fail :not_found
  first = directory.load(disk, @layout, slot).first
  directory.store(edit disk, @layout, slot, :vacant)
  proof switch_is_whole(earlier, state_on(disk, @layout), slot, title, [])
  proof others_stay_untouched(earlier, earlier, state_on(disk, @layout), slot, title)
  @catalog.remove(key, slot)
  prove @knows(disk)
  @release(edit disk, first)
}

// A text's entry, which has yet to be written, and the slot that it's for. `replaced` starts the
// chain of any letter that's there now.
data Pending { slot: Slot, entry: Entry, replaced: Cluster? }

// The first half of a save or a revise, which changes no letter. It picks the slot that has this
// title, or else a vacant one, and writes the text for that.
inline fn Volume.write_text(edit self, edit disk: Disk, key: Key, text: [u8]) -> Pending
    fails Problem {
  spec earlier = state_on(old disk, old @layout)

  proved require @is_mounted_on(disk), clusters_for(text.size) <= @chains.free.size
  proved require key.is_right(), 1 <= key.title.name.size <= max_name_size
  claim never panics except [Disk.count_write]
  claim fails or disk.is_still_in(old disk)
  claim @is_unseen(old self, old disk, disk)
  claim every cluster in 0..@layout.cluster_count {
    (old @chains).free.has(u32(cluster))
      or is_cluster_unchanged(earlier.sectors, data_on(disk, @layout), cluster)
  }

  claim if earlier.look_up(key.title) is :missing and not earlier.contents.has(:vacant) {
    fails :directory_full and disk == old disk and identical(self, old self)
  } else {
    succeeds or (fails :ejected and disk.is_ejected())
  }

  claim if succeeds {
    is_home_of(earlier.contents, result.slot, key.title)
      and @catalog.is_meant_for(@layout, result.slot, key.title)
      and result.replaced == entry_at(earlier.contents, result.slot)?.first
  }

  claim if succeeds {
    result.entry == Entry {
      title: key.title,
      first: @chains.chain.first(),
      size: u32.wrap(text.size),
      checksum: crc32_of(0, text),
    }
      and result.entry.size == text.size
      and @has_loose_text(disk, result.slot, text)
  }

  proof nothing_shows_yet(earlier, earlier, key.title)
  proof free_list_counts_free_links(@chains.free, earlier.links)
  @catalog.names.prefetch(key)
  @prefetch_free(disk, :save_starts)
  checksum = crc.crc32(0, text)
  found = @find(disk, key)
  slot = found else @catalog.next_vacant(@layout) else fail :directory_full
  replaced = if found is none { none } else { directory.load(disk, @layout, slot).first }
  proof if found is none { unfiled_slot_is_vacant(@catalog, earlier.contents, slot) }

  @write_chain(edit disk, slot, text)
  entry = Entry { title: key.title, first: @chains.chain.first(), size: u32(text.size), checksum }
  Pending { slot, entry, replaced }
}

// Puts a text in a new chain for this slot. No entry leads to it yet.
fn Volume.write_chain(edit self, edit disk: Disk, slot: Slot, text: [u8]) fails Problem {
  spec earlier = state_on(old disk, old @layout)

  proved require @is_mounted_on(disk),
    slot < @layout.slot_count(),
    clusters_for(text.size) <= @chains.free.size
  claim fails or disk.is_still_in(old disk)
  claim @is_unseen(old self, old disk, disk) by {
    unheld_writes_are_unseen(earlier, state_on(disk, @layout), old @chains.free)
  }

  claim every cluster in 0..@layout.cluster_count {
    (old @chains).free.has(u32(cluster))
      or is_cluster_unchanged(earlier.sectors, data_on(disk, @layout), cluster)
  }

  claim if succeeds {
    @has_loose_text(disk, slot, text)
  } else {
    fails :ejected and disk.is_ejected()
  }

  @chains.allocate(clusters_for(text.size))
  texts.store(edit disk, @layout, @chains.chain, text)
  links.record(edit disk, @layout, slot, @chains)
  proof unheld_writes_are_unseen(earlier, state_on(disk, @layout), old @chains.free)
  proof new_chain_is_loose(
    earlier,
    state_on(disk, @layout),
    old @chains.free,
    @chains.free,
    @chains.chain,
  )
}

// Frees the chain of an entry that's no longer in the directory.
fn Volume.release(edit self, edit disk: Disk, first: Cluster?) fails Problem {
  spec earlier = state_on(old disk, old @layout)
  spec loose = chain_from(earlier.links, first)

  proved require @layout.fits(disk),
    is_path(earlier.links, first, loose),
    @is_in_order_but_for(disk, loose)
  claim fails or disk.is_still_in(old disk)
  claim @is_unseen(old self, old disk, disk) by {
    unheld_writes_are_unseen(earlier, state_on(disk, @layout), loose)
  }

  claim data_on(disk, @layout) == earlier.sectors
  claim if succeeds {
    is_in_order(disk, @layout, @chains.free)
      and @chains.free.size == old @chains.free.size + loose.size
  } else {
    fails :ejected and disk.is_ejected()
  }

  @chains.release(disk, @layout, first)
  links.record(edit disk, @layout, none, @chains)
  proof unheld_writes_are_unseen(earlier, state_on(disk, @layout), loose)
  proof freed_chain_is_gone(earlier, state_on(disk, @layout), old @chains.free, @chains.free, loose)
}

// Whether the clusters and the slot of any letter that had this title are free now.
pub spec fn Volume.has_room_of(self, earlier: Volume, was: Disk, disk: Disk, title: Title) -> Bool {
  @chains.free.size == earlier.chains.free.size + state_on(was, @layout).clusters_under(title)
    and (state_on(was, @layout).look_up(title) is :missing
      or contents_on(disk, @layout).has(:vacant))
}
