// Why the catalog's lists of slots can be trusted.
part of catalog

proof fn reordering_keeps_slots(one: [Slot], other: [Slot]) {
  require is_permutation(one, other)
  claim are_distinct(one) == are_distinct(other)
  claim every slot: Slot { is_on(one, slot) == is_on(other, slot) }
}

// Every letter is in one of the lists. So if they have no more slots than there are letters, they
// have no room for anything else.
proof fn lists_have_letters(catalog: Catalog) {
  require catalog.is_valid()
  claim catalog.order.size + catalog.newcomers.size >= catalog.letter_count
  claim if catalog.order.size + catalog.newcomers.size == catalog.letter_count {
    catalog.has_only_letters_listed()
  }

  filed = filed_below(catalog.states, catalog.states.size)
  listed = catalog.order + catalog.newcomers
  pigeonhole(filed, slot => slot, listed)
}

pub proof fn order_has_every_letter(catalog: Catalog) {
  require catalog.is_valid()
  claim if catalog.order.size == catalog.letter_count and catalog.newcomers.is_empty() {
    has_slots_of(catalog.order, catalog.names.filed)
  }

  lists_have_letters(catalog)
}

spec fn filed_below(states: [SlotState], count: Int) -> [Slot] {
  require 0 <= count <= states.size <= 1 << max_log
  claim result.size == states[..count].count(state => state.is_filed()) and are_distinct(result)
  claim every slot in result { slot < count and states[slot].is_filed() }

  if count == 0 { return [] }
  lower = filed_below(states, count - 1)
  if states[count - 1].is_filed() { lower + [u32(count - 1)] } else { lower }
}
