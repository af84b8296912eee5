part of surrender

// The two lists differ only in that the stock at `at` has had its turn to keep some licenses.
spec fn has_kept_from(now: [Stock], before: [Stock], at: Int) -> Bool {
  0 <= at < before.size
    and now.size == before.size
    and now == before.with_item_at(at, now[at])
    and before[at].held_back == 0
    and is_split_from(now[at], before[at])
}

proof fn keeps_one_more(now: [Stock], before: [Stock], at: Int) {
  require has_kept_from(now, before, at)
  claim every edition: Text {
    more = held_back_from(now[at], edition)
    more >= 0
      and held_back_cores(now, edition) == held_back_cores(before, edition) + more
      and every days: Int {
        held_back_with_lapse_at_least(now, edition, days)
          >= held_back_with_lapse_at_least(before, edition, days)
      }
  }
}

proof fn still_cannot_be_spared(
  now: [Stock],
  before: [Stock],
  order: [Size],
  done: Int,
  spare: Map<Text, Cores>,
) {
  require 0 <= done < order.size, is_order_of_keeping(order, before)
  require has_kept_from(now, before, order[done])
  require every later in done..order.size { before[order[later]].held_back == 0 }
  require every earlier in 0..done { cannot_be_spared(before[order[earlier]], before, spare) }
  require if now[order[done]].surrendered() > 0 {
    now[order[done]].conversion is some(conversion)
      and held_back_cores(now, conversion.edition) + now[order[done]].worth(1)
        > units_of(spare, conversion.edition)
  }

  claim every earlier in 0..done + 1 { cannot_be_spared(now[order[earlier]], now, spare) }

  // No license is kept until those with a longer lapse have all had their turn.
  days = now[order[done]].lapsed_days
  prove every edition: Text {
    held_back_with_lapse_at_least(now, edition, days) == held_back_cores(now, edition)
  }
}

proof fn stays_in_turn(
  now: [Stock],
  before: [Stock],
  order: [Size],
  done: Int,
  spare: Map<Text, Cores>,
) {
  require 0 <= done < order.size, is_order_of_keeping(order, before)
  require has_kept_from(now, before, order[done])
  require every later in done..order.size { before[order[later]].held_back == 0 }
  require every earlier in 0..done { cannot_be_spared(before[order[earlier]], before, spare) }
  require every earlier in 0..done { is_chosen_in_turn(before, order[earlier]) }
  require every edition: Text { held_back_cores(now, edition) <= units_of(spare, edition) }
  claim every earlier in 0..done + 1 { is_chosen_in_turn(now, order[earlier]) }

  stock = now[order[done]]

  // A license that's kept now is worth less than any that the spare cores didn't stretch to.
  if stock.held_back > 0 and stock.conversion is some(conversion) {
    prove stock.worth(1) <= held_back_from(stock, conversion.edition)
    prove every earlier in 0..done {
      other = before[order[earlier]]
      if other.surrendered() > 0 and other.converts_to(conversion.edition) {
        stock.worth(1) < other.worth(1)
      }
    }
  }
}
