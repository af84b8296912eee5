// Defines the rules that `Quote.new` claims, in terms of the quote, the terms and the records.
part of quote

// The days from the conversion to the eve of renewal.
spec fn Quote.term(self) -> Period {
  Period.between(@conversion_date.day_number(), @renewal_date.day_number())
}

// Each purchase and each upgrade is listed once, and what's surrendered, what's kept and what
// upgrades consumed add up to its quantity.
spec fn trades_only_live_licenses(rights: [Right], customer: Customer) -> Bool {
  bought = customer.purchases.size
  rights.size == bought + customer.upgrades.size
    and every a in 0..rights.size {
      every b in 0..a { rights[a].lot != rights[b].lot }
    }
    and every at, each in customer.purchases {
      rights[at].lot == each.id
        and rights[at].product == each.product
        and rights[at].quantity == each.quantity
    }
    and every at, each in customer.upgrades {
      rights[bought + at].lot == each.id
        and rights[bought + at].product == each.product
        and rights[bought + at].quantity == each.quantity
    }
    and every right in rights {
      right.upgraded == consumed(customer.upgrades, right.lot)
        and right.surrendered + right.kept + right.upgraded == right.quantity
    }
}

// Upgrades neither make licenses nor lose them, and every lot leads back to a purchase.
spec fn were_all_bought(rights: [Right], customer: Customer) -> Bool {
  rights.sum(right => right.surrendered + right.kept)
      == customer.purchases.sum(each => each.quantity)
    and every right in rights { origin(customer, right.lot) is not none }
}

// The terms are applied with the lapse that the records show. A lot with no live licenses has none.
spec fn is_offered_by(terms: Terms, right: Right, customer: Customer, conversion: Int) -> Bool {
  if right.surrendered + right.kept == 0 { return right.follows(terms, 0) }
  any days: Count {
    has_lapsed_for(customer, right.lot, conversion, days) and right.follows(terms, days)
  }
}

// Licenses are paid up or not, ties are broken and costs are weighed by the lapses that the records
// show.
spec fn surrenders_the_right_licenses(
  trade: Trade,
  customer: Customer,
  for_sale: Set<Text>,
  terms: Terms,
  term: Period,
) -> Bool {
  any lapses: List<Count> {
    lapses.size == trade.rights.size
      and trade.chooses_by(lapses, for_sale)
      and trade.buys_by(lapses, for_sale, terms, term)
      and every at, right in trade.rights {
        right.surrendered + right.kept == 0
          or has_lapsed_for(customer, right.lot, term.start(), lapses[at])
      }
  }
}

spec fn has_its_lapse(stock: Stock, customer: Customer, term: Period) -> Bool {
  if stock.lot.live == 0 { return stock.lapsed_days == 0 }
  has_lapsed_for(customer, stock.lot.id, term.start(), stock.lapsed_days)
}

spec fn are_of_one_customer(ledger: Ledger, contracts: Contracts, support: Support) -> Bool {
  support.records == ledger.records and contracts.are_for(ledger.records.contracts, ledger)
}

// All the rules for these rights' support, apart from the amounts of the credits.
spec fn are_settled(
  support: [Settlement],
  rights: [Right],
  customer: Customer,
  terms: Terms,
  term: Period,
) -> Bool {
  settles_each_once(support, rights, customer, term)
    and are_charged_by(terms, support, rights)
    and every each in support {
      each.pays_each_day_once(customer, term) and each.credits_the_right_contracts(customer, term)
    }
}

// Support is charged at the price in the terms for the lot's own product.
spec fn are_charged_by(terms: Terms, support: [Settlement], rights: [Right]) -> Bool {
  every each in support {
    any right in rights {
      right.lot == each.lot
        and terms.product(right.product) is some(product)
        and each.is_charged_at(product.annual_support)
    }
  }
}

// A lot's surrendered licenses are in one settlement, and so are its kept ones if they have
// support. There's no other settlement.
spec fn settles_each_once(
  support: [Settlement],
  rights: [Right],
  customer: Customer,
  term: Period,
) -> Bool {
  every right in rights {
    every fate: Fate {
      support.count(each => each.lot == right.lot and each.fate == fate)
        == Int(to_settle(right, fate, customer, term) > 0)
    }
  }
    and every each in support {
      any right in rights {
        right.lot == each.lot and each.licenses == to_settle(right, each.fate, customer, term)
      }
    }
}

spec fn to_settle(right: Right, fate: Fate, customer: Customer, term: Period) -> Int {
  match fate {
    :surrendered => right.surrendered
    :kept => if has_support(customer, right.lot, term.start()) { right.kept } else { 0 }
  }
}

// The cores that are subscribed in each edition are just those of the covered installations.
// They're all in one line, and the same number are bought.
spec fn are_subscribed(covered: [Covered], lines: [Subscription]) -> Bool {
  every edition: Text { subscribed(lines, edition) == cores_of(covered, edition) }
    and every line in lines { line.has_the_cores_of(covered) }
}

spec fn Subscription.has_the_cores_of(self, covered: [Covered]) -> Bool {
  @cores == cores_of(covered, @edition)
    and @cores - @bought_cores == traded_cores(covered, @edition)
}

spec fn subscribed(lines: [Subscription], edition: Str) -> Int {
  lines.sum(line => if line.edition == edition { line.cores } else { 0 })
}

// The price is for all the cores, and the discount is on the price of the traded ones alone.
spec fn Subscription.is_priced_by(self, terms: Terms, term: Period) -> Bool {
  terms.edition(@edition) is some(edition)
    and prorate(edition.annual_core_price, @cores, term) returns price
    and @price == price
    and @bought_cores <= @cores
    and prorate(edition.annual_core_price, @cores - @bought_cores, term) returns traded
    and @discount.units == (traded.units * terms.trade_in.discount_percent.units + 5000) / 10_000
    and (@bought_cores < @cores or @discount == 0)
}

spec fn Totals.are_sums_of(self, lines: [Subscription], support: [Settlement]) -> Bool {
  @subscriptions.units == lines.sum(line => line.price.units)
    and @discount.units == lines.sum(line => line.discount.units)
    and @support_charges.units == support.sum(each => each.charges.sum(line => line.amount.units))
    and @support_credits.units == support.sum(each => each.credits.sum(line => line.amount.units))
    and @due.units
      == @subscriptions.units - @discount.units + @support_charges.units - @support_credits.units
}
