// Why the catalog's lists of slots can be trusted.
part of catalog

proof fn reordering_keeps_slots(one: [Slot], other: [Slot]) {
  require is_permutation(one, other)
  claim are_distinct(one) == are_distinct(other)
  claim every slot: Slot { is_on(one, slot) == is_on(other, slot) }

  permutation_distinct(one, other, slot => slot)
  permutation_has_same_items(one, other)
}

// Every letter is in one of the lists. So if they have no more slots than there are letters, they
// have no room for anything else.
proof fn lists_have_letters(catalog: Catalog) {
  require catalog.is_valid()
  claim catalog.order.size + catalog.newcomers.size >= catalog.letter_count
  claim if catalog.order.size + catalog.newcomers.size == catalog.letter_count {
    catalog.has_only_letters_listed()
  } by {
    prove every slot in catalog.order + catalog.newcomers { catalog.is_filed(slot) }
    prove every at, slot in catalog.order { (catalog.order + catalog.newcomers)[at] == slot }
    prove every at, slot in catalog.newcomers {
      (catalog.order + catalog.newcomers)[catalog.order.size + at] == slot
    }
  }

  filed = filed_below(catalog.states, catalog.states.size)
  listed = catalog.order + catalog.newcomers
  prove every slot in filed { is_on(catalog.order, slot) or is_on(catalog.newcomers, slot) }
  prove every slot in filed { listed.has(slot) }
  pigeonhole(filed, slot => slot, listed)
}

pub proof fn order_has_every_letter(catalog: Catalog) {
  require catalog.is_valid()
  claim if catalog.order.size == catalog.letter_count and catalog.newcomers.is_empty() {
    has_slots_of(catalog.order, catalog.names.filed)
  }

  lists_have_letters(catalog)
}

spec fn filed_below(states: [State], count: Int) -> [Slot] {
  require 0 <= count <= states.size <= 1 << max_log
  claim result.size == states[..count].count(state => state.is_filed()) and are_distinct(result)
  claim every slot in result { slot < count and states[slot].is_filed() }

  if count == 0 { return [] }
  lower = filed_below(states, count - 1)
  if states[count - 1].is_filed() { lower + [u32(count - 1)] } else { lower }
}
