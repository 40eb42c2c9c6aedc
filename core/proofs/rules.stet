// Why a change to the disk leaves the letters that it doesn't touch as they were.
part of rules

// Whether two entries differ in their note of damage, if at all.
pub spec fn are_alike(one: Entry?, other: Entry?) -> Bool {
  one is some(a)
    and other is some(b)
    and a.title == b.title
    and a.first == b.first
    and a.size == b.size
    and a.checksum == b.checksum
}

// A letter depends on its own entry and its own clusters alone.
pub proof fn letter_is_kept(earlier: State, later: State, slot: Int) {
  require earlier.has_own_chain(slot),
    are_alike(entry_at(earlier.contents, slot), entry_at(later.contents, slot))
  require every cluster in earlier.chain_of(slot) { is_cluster_kept(earlier, later, cluster) }
  claim later.chain_of(slot) == earlier.chain_of(slot) and later.has_own_chain(slot)
  claim later.text_of(slot) == earlier.text_of(slot)
  claim later.remains_of(slot) == earlier.remains_of(slot)

  if entry_at(earlier.contents, slot) is some(entry) {
    chain = earlier.chain_of(slot)
    chains.path_is_followed(later.links, entry.first, chain)
    texts.text_is_kept(
      earlier.sectors,
      later.sectors,
      chain,
      min(Int(entry.size), chain.size * 1024),
    )
  }
}

// What a mount may change.

// Whether the first letter of each title has kept that title, and its entry too unless it was
// tangled. Any other slot is as it was or has been cleared.
pub spec fn spares_entries(earlier: State, contents: [Contents]) -> Bool {
  contents.size == earlier.contents.size and every slot in 0..contents.size {
    if is_foremost(earlier.contents, slot) {
      entry_at(contents, slot)?.title == entry_at(earlier.contents, slot)?.title
        and (not earlier.has_own_chain(slot)
          or are_alike(entry_at(earlier.contents, slot), entry_at(contents, slot)))
    } else {
      contents[slot] == earlier.contents[slot] or contents[slot] is :vacant
    }
  }
}

// Whether the first letter of each title has kept its links, unless it was tangled.
pub spec fn spares_links(earlier: State, links: [Link?]) -> Bool {
  every slot in 0..earlier.contents.size {
    if is_foremost(earlier.contents, slot) and earlier.has_own_chain(slot) {
      every cluster in earlier.chain_of(slot) { links.get(cluster) == earlier.links.get(cluster) }
    }
  }
}

pub proof fn spared_letters_are_kept(earlier: State, later: State) {
  claim if spares_entries(earlier, later.contents)
      and spares_links(earlier, later.links)
      and later.sectors == earlier.sectors {
    later.keeps_letters_of(earlier)
  } by {
    prove every title: Title {
      later.look_up(title) == earlier.look_up(title)
        or (earlier.look_up(title) is :tangled and later.look_up(title) is not :missing)
    } by {
      if slot_titled(earlier.contents, title) is some(slot) {
        if earlier.has_own_chain(slot) { letter_is_kept(earlier, later, slot) }
      }
    }
  }
}

// What a save or a delete may change.

// Whether each letter outside this slot has kept its entry and its clusters.
pub spec fn spares_others(earlier: State, later: State, slot: Int) -> Bool {
  later.contents.size == earlier.contents.size
    and later.links.size == earlier.links.size
    and (every other in 0..earlier.contents.size {
      other == slot or later.contents[other] == earlier.contents[other]
    })
    and every cluster in 0..earlier.links.size {
      not earlier.is_held(cluster)
        or earlier.links[cluster]?.owner == slot
        or is_cluster_kept(earlier, later, cluster)
    }
}

pub proof fn other_letters_are_kept(earlier: State, later: State, slot: Int) {
  require earlier.have_own_chains(), spares_others(earlier, later, slot)
  claim every other: Int {
    other == slot
      or (later.has_own_chain(other)
        and later.chain_of(other) == earlier.chain_of(other)
        and later.text_of(other) == earlier.text_of(other)
        and later.remains_of(other) == earlier.remains_of(other))
  } by {
    if other != slot and entry_at(earlier.contents, other) is not none {
      letter_is_kept(earlier, later, other)
    }
  }
}

// No letter depends on the clusters that none holds.
pub proof fn unheld_clusters_are_unseen(earlier: State, later: State) {
  require earlier.have_own_chains(),
    spares_others(earlier, later, -1),
    earlier.contents.size <= 1 << 32
  claim later.have_own_chains() and later.has_same_letters_as(earlier)
  claim every slot: Slot { later.chain_of(slot) == earlier.chain_of(slot) }
  claim every cluster in 0..earlier.links.size {
    later.is_held(cluster) == earlier.is_held(cluster)
  }

  other_letters_are_kept(earlier, later, -1)
}

// What a move between the desk and the wastebasket, or a rename, may change.

spec fn is_same_but_for_title(was: Contents, now: Contents) -> Bool {
  if was is :letter(a) and now is :letter(b) {
    b == Entry { ..a, title: b.title }
  } else {
    now == was
  }
}

pub spec fn changes_only_titles(earlier: State, later: State) -> Bool {
  later == State { ..earlier, contents: later.contents }
    and later.contents.size == earlier.contents.size
    and every slot, was in earlier.contents { is_same_but_for_title(was, later.contents[slot]) }
}

pub proof fn moves_change_no_text(earlier: State, later: State) {
  require changes_only_titles(earlier, later), earlier.have_own_chains()
  claim later.have_own_chains()
  claim every cluster in 0..earlier.links.size {
    later.is_held(cluster) == earlier.is_held(cluster)
  }

  claim every slot in 0..earlier.contents.size {
    later.text_of(slot) == earlier.text_of(slot)
      and later.remains_of(slot) == earlier.remains_of(slot)
  }
}
