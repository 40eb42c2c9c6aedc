// Why a leaving letter gets the same place whenever it's settled, and a handover is one change.
part of handover

proof fn each_slot_is_settled(contents: [Contents]) {
  claim every slot in 0..contents.size {
    settled_contents(contents)[slot] == settled_slot(contents, slot)
  }
}

pub proof fn nothing_is_left_to_settle(contents: [Contents]) {
  claim is_settled(settled_contents(contents))
}

// Whether each slot is as it was, or as settling leaves it.
spec fn is_partly_settled(was: [Contents], now: [Contents]) -> Bool {
  now.size == was.size and every slot in 0..was.size {
    now[slot] == was[slot]
      or (leaver_at(was, slot) is not none and now[slot] == settled_slot(was, slot))
  }
}

// The first leaving letter of a name either still is that, or has taken the desk.
proof fn place_due_is_kept(was: [Contents], now: [Contents], slot: Int, name: [u8]) {
  require is_partly_settled(was, now), is_leaver_named(now, slot, name)
  claim place_due(now, slot, name) == place_due(was, slot, name)
}

proof fn others_settle_alike(was: [Contents], now: [Contents]) {
  require is_partly_settled(was, now)
  claim settled_contents(now) == settled_contents(was)

  prove every slot in 0..was.size { settled_slot(now, slot) == settled_slot(was, slot) } by {
    if leaver_at(now, slot) is some(entry) { place_due_is_kept(was, now, slot, entry.title.name) }
  }
}

proof fn second_write_decides(was: [Contents], outgoing: Int, incoming: Int, entry: Entry) {
  spec done = handed_over(was, outgoing, incoming, entry)

  require can_hand_over(was, outgoing, incoming, entry)

  claim is_settled(done)
  claim if entry_at(was, outgoing) is some(leaver) {
    marked = was.with_item_at(outgoing, :leaving(leaver))
    settled_contents(marked) == was
      and settled_contents(marked.with_item_at(incoming, :letter(entry))) == done
  }

  if entry_at(was, outgoing) is some(leaver) {
    marked = was.with_item_at(outgoing, :leaving(leaver))
    each_slot_is_settled(marked)
    each_slot_is_settled(marked.with_item_at(incoming, :letter(entry)))
  }
}
