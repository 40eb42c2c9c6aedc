// Why each rescue comes out the same, whichever others have been made, and harms no other letter.
part of rescue

// The chain.

// Whether this is the best start among the slot's clusters that are below `count`.
spec fn is_start_below(links: [Link?], slot: Int, start: Cluster?, count: Int) -> Bool {
  best = start else return every cluster in 0..count { not owns(links, slot, cluster) }
  best < count and owns(links, slot, best) and every cluster in 0..count {
    if owns(links, slot, cluster) {
      if is_led_to(links, best) {
        is_led_to(links, cluster) and best <= cluster
      } else {
        is_led_to(links, cluster) or best <= cluster
      }
    }
  }
}

// Whether the links lead from the slot's start through these, and on to no new cluster of its own.
spec fn is_whole_walk(links: [Link?], slot: Int, chain: [Cluster]) -> Bool {
  are_distinct(chain)
    and (every at, cluster in chain {
      owns(links, slot, cluster) and step_from(links, slot, chain.get(at - 1)) == cluster
    })
    and if step_from(links, slot, chain.last()) is some(next) {
      not owns(links, slot, next) or is_on(chain, next)
    }
}

proof fn whole_walk_is_rescued(links: [Link?], slot: Int, chain: [Cluster]) {
  require is_whole_walk(links, slot, chain)
  claim rescued_chain(links, slot) == chain and chain.size <= links.size

  pigeonhole_in_range(chain, cluster => cluster, 0, links.size)
  walk_follows_chain(links, slot, chain, links.size)
}

proof fn walk_follows_chain(links: [Link?], slot: Int, chain: [Cluster], steps: Int) {
  require is_whole_walk(links, slot, chain), steps >= 0
  decreases steps
  claim walk(links, slot, steps) == chain[..min(steps, chain.size)]

  if steps > 0 { walk_follows_chain(links, slot, chain, steps - 1) }
}

proof fn sweep_keeps_rescued_chain(links: [Link?], heads: [Head], at: Size) {
  spec slot = heads[at].owner
  spec chain = sweep(links, heads).kept[at].chain

  require links.size < 1 << 32, at < heads.size <= 1 << 48, have_distinct_owners(heads)
  require heads[at].first == start_of(links, slot), heads[at].length == links.size

  claim chain == rescued_chain(links, slot)
    and chain.first() == start_of(links, slot)
    and chain.size <= links.size

  pigeonhole_in_range(chain, cluster => cluster, 0, links.size)
  whole_walk_is_rescued(links, slot, chain)
}

// The name.

proof fn number_is_short(number: Int) {
  require 0 <= number <= 1 << 32
  claim signed_decimal(number).size <= 10 by { unfold decimal(number) 11 }
}

proof fn made_up_names_differ(slot: Int, attempt: Int, other: Int, other_attempt: Int) {
  require are_in_range(slot, attempt), are_in_range(other, other_attempt)
  claim if made_up_name(slot, attempt) == made_up_name(other, other_attempt) {
    slot == other and attempt == other_attempt
  }
}

// There are more names to try than there are slots to hold them.
proof fn rescued_name_is_unused(contents: [Contents], slot: Int) {
  require 0 <= slot <= 1 << 32, contents.size < 1 << 32
  claim slot_titled(contents, rescued_title(contents, slot)) is none

  if is_taken(contents, slot, unused_attempt(contents, slot, 1)) {
    holders = range_list(0, contents.size + 1)
      .map(at => slot_titled(contents, on_desk(made_up_name(slot, at + 1))) else -1)

    // Each attempt has a name of its own, and so is held by a slot of its own.
    prove every i in 0..holders.size {
      every j in 0..i { holders[i] != holders[j] }
    } by {
      made_up_names_differ(slot, i + 1, slot, j + 1)
    }

    pigeonhole_in_range(holders, holder => holder, 0, contents.size)
  }
}

// Some of the rescues.

// Whether each slot is as it was, or as its rescue leaves it.
pub spec fn is_partly_rescued(links: [Link?], was: [Contents], now: [Contents]) -> Bool {
  now.size == was.size and was.size < 1 << 32 and every slot in 0..was.size {
    now[slot] == was[slot] or now[slot] == rescued_contents(links, was)[slot]
  }
}

// Whether only bad slots have changed, each to a letter with the name that its rescue gives it.
spec fn adds_only_names(was: [Contents], now: [Contents]) -> Bool {
  now.size == was.size and was.size < 1 << 32 and every slot in 0..was.size {
    now[slot] == was[slot]
      or (is_bad_slot(was, slot) and is_titled(now, slot, rescued_title(was, slot)))
  }
}

proof fn title_keeps_slot(was: [Contents], now: [Contents], title: Title) {
  require adds_only_names(was, now)
  claim if slot_titled(was, title) is some(slot) {
    slot_titled(now, title) == slot and now[slot] == was[slot]
  }

  if slot_titled(now, title) is some(holder) { rescued_name_is_unused(was, holder) }
}

proof fn no_other_slot_takes_name(was: [Contents], now: [Contents], slot: Int, attempt: Int) {
  spec title = on_desk(made_up_name(slot, attempt))

  require adds_only_names(was, now), 0 <= slot < was.size, attempt >= 1

  claim slot_titled(now, title) == slot_titled(was, title)
    or (slot_titled(now, title) == slot and now[slot] != was[slot])

  if slot_titled(now, title) is some(holder) {
    made_up_names_differ(slot, attempt, holder, unused_attempt(was, holder, 1))
  }
}

proof fn slot_is_rescued_or_waits(was: [Contents], now: [Contents], slot: Int) {
  require adds_only_names(was, now), 0 <= slot < was.size
  claim if now[slot] == was[slot] {
    is_bad_slot(now, slot) == is_bad_slot(was, slot)
      and rescued_title(now, slot) == rescued_title(was, slot)
  } else {
    slot_titled(now, rescued_title(was, slot)) == slot and not is_bad_slot(now, slot)
  }

  no_other_slot_takes_name(was, now, slot, unused_attempt(was, slot, 1))
  rescued_name_is_unused(was, slot)
}

pub proof fn other_rescues_are_unchanged(links: [Link?], was: [Contents], now: [Contents]) {
  require is_partly_rescued(links, was, now)
  claim rescued_contents(links, now) == rescued_contents(links, was)

  prove every slot in 0..was.size {
    rescued_contents(links, now)[slot] == rescued_contents(links, was)[slot]
  } by {
    slot_is_rescued_or_waits(was, now, slot)
  }
}

// All of them.

pub proof fn nothing_is_left_to_rescue(links: [Link?], was: [Contents]) {
  spec now = rescued_contents(links, was)

  require was.size < 1 << 32

  claim has_nothing_to_rescue(links, now)

  prove every slot in 0..was.size { not is_rescuable(links, now, slot) } by {
    slot_is_rescued_or_waits(was, now, slot)
    rescued_name_is_unused(was, slot)
  }
}

pub proof fn only_bad_slots_are_rescued(links: [Link?], contents: [Contents]) {
  claim has_bad_slot(contents) or has_nothing_to_rescue(links, contents)
  claim if has_nothing_to_rescue(links, contents) { rescued_contents(links, contents) == contents }
}

// `later` is what the rest of a mount makes of the rescued disk.
pub proof fn rescues_do_no_harm(earlier: State, later: State) {
  spec rescued = after_rescues(earlier)

  require later.keeps_letters_of(rescued), notes_damage_of(rescued, later.contents)
  require not has_bad_slot(later.contents), earlier.contents.size < 1 << 32

  claim later.adds_only_damaged_to(earlier)

  prove adds_only_names(earlier.contents, rescued.contents)
  prove every title: Title {
    is_kept_or_damaged(earlier.look_up(title), later.look_up(title))
  } by {
    title_keeps_slot(earlier.contents, rescued.contents, title)
    if slot_titled(rescued.contents, title) is some(slot) {
      if slot_titled(earlier.contents, title) is none {
        prove is_foremost(rescued.contents, slot)
          and entry_at(rescued.contents, slot)?.checksum is none
        prove not is_bad_slot(later.contents, slot)
        prove slot_titled(later.contents, title) == slot and later.text_of(slot) is none
      }
    }
  }
}

// On a tidy disk, a slot's clusters are just its letter's chain.
proof fn own_chain_is_rescued(state: State, slot: Int) {
  spec chain = state.chain_of(slot)

  require state.is_tidy(), state.links.size < 1 << 32, chain.size > 0

  claim start_of(state.links, slot) == chain[0] and rescued_chain(state.links, slot) == chain
  claim chain.size <= state.links.size

  prove state.has_own_chain(slot)
  chains.path_never_repeats(state.links, chain[0], chain)

  prove every at in 1..chain.size { is_led_to(state.links, chain[at]) }

  prove not is_led_to(state.links, chain[0])
  whole_walk_is_rescued(state.links, slot, chain)
}

// `worn` is the healthy state with any other directory in which this letter's slot is bad.
pub proof fn whole_text_is_rescued(healthy: State, worn: State, slot: Int, text: [u8]) {
  spec rescued = after_rescues(worn)
  spec title = rescued_title(worn.contents, slot)

  require healthy.is_tidy(), healthy.text_of(slot) == text, text.size > 0
  require worn == State { ..healthy, contents: worn.contents }, is_bad_slot(worn.contents, slot)
  require worn.links.size < 1 << 22, worn.contents.size < 1 << 32

  claim rescued.look_up(title) is :damaged(remains) and text.is_prefix_of(remains)

  chain = healthy.chain_of(slot)
  prove healthy.has_whole_chain(slot) and text.size <= chain.size * 1024
  own_chain_is_rescued(healthy, slot)
  prove rescued.contents[slot] == :letter(rescued_entry(worn.links, worn.contents, slot))
  prove rescued_entry(worn.links, worn.contents, slot).size == chain.size * 1024
  rescued_name_is_unused(worn.contents, slot)
  slot_is_rescued_or_waits(worn.contents, rescued.contents, slot)
  prove slot_titled(rescued.contents, title) == slot
  prove rescued.chain_of(slot) == chain and rescued.has_own_chain(slot)
  prove rescued.look_up(title) == :damaged(texts.text_in(healthy.sectors, chain, chain.size * 1024))
}
