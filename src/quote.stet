// The library's entry point. `Quote(catalog, customer, conversion_date)` makes a conversion quote.
import json { Json }
import time { Date }
import ./bonus { are_credited_with, are_raised }
import ./contracts { Contracts, History }
import ./customer { Contract, Customer, consumed }
import ./ledger { Ledger, Lot }
import ./lineage { has_lapsed_for, has_support, origin }
import ./period { Period }
import ./pricing { discount_on, prorate, total }
import ./problem { Problem }
import ./stock { Stock }
import ./sums { sum_in_step, sum_of_lists }
import ./support { Fate, Holding, Settlement, Support, cents_credited }
import ./terms { Catalog, Terms }
import ./trade { Covered, Right, Trade, cores_of, traded_cores }
import ./units { Count, Money, Name, Price, Quantity }

part claims/quote, proofs/quote

pub data Quote {
  customer: Name,
  currency: Name,
  conversion_date: Date,
  renewal_date: Date,  // The first day that the quote doesn't pay for.
  trade: Trade,
  subscriptions: List<Subscription>,
  support: List<Settlement>,
  totals: Totals,
}

pub Quote is Json

// One edition's cores for the first term. The price is before the discount.
pub data Subscription {
  edition: Name,
  cores: Quantity,
  bought_cores: Count = 0,  // These are among its cores, and get no discount.
  price: Price,
  discount: Price,
}

pub data Totals {
  subscriptions: Price,
  discount: Price,
  support_charges: Price,
  support_credits: Price,
  due: Money,  // This is negative if the customer is owed money.
}

// With no renewal date, the first term is the shortest that the terms allow. With `buy`, the cores
// that old licenses don't cover are bought, except in an edition that's `trade_in_only`.
pub fn Quote.new(
  catalog: Catalog,
  customer: Customer,
  conversion_date: Date,
  renewal_date: Date? = none,
  buy: Bool = false,
) -> Quote fails Problem {
  spec terms = catalog.terms
  spec for_sale = terms.editions_for_sale(buy)
  spec bonus_percent = terms.trade_in.credit_bonus_percent

  // The heading.
  claim if succeeds {
    result.customer == customer.name
      and result.currency == terms.currency
      and result.conversion_date == conversion_date
      and conversion_date.plus_months(terms.trade_in.minimum_months) is some(earliest)
      and result.renewal_date == (renewal_date else earliest)
      and result.renewal_date >= earliest
  }

  // Only live licenses are traded, on the company's terms.
  claim if succeeds {
    customer.purchases.all(each => each.date <= conversion_date)
      and customer.upgrades.all(each => each.date <= conversion_date)
  }

  claim if succeeds { trades_only_live_licenses(result.trade.rights, customer) }
  claim if succeeds { were_all_bought(result.trade.rights, customer) }
  claim if succeeds {
    every right in result.trade.rights {
      is_offered_by(terms, right, customer, conversion_date.day_number())
    }
  }

  // Each installation is covered in whole cores or is a gap, and no license is given up for
  // nothing.
  claim if succeeds { result.trade.places_each(customer.installations, terms) }
  claim if succeeds {
    result.trade.serves_in_order(customer.installations, terms, for_sale)
  }

  claim if succeeds { result.trade.buys_only_in(for_sale) }
  claim if succeeds { result.trade.leaves_no_gap_that_fits() }
  claim if succeeds { result.trade.is_backed_by_licenses() }
  claim if succeeds { result.trade.wastes_no_license() }
  claim if succeeds {
    surrenders_the_right_licenses(result.trade, customer, for_sale, terms, result.term())
  }

  // No day of support is unpaid or paid for twice.
  claim if succeeds {
    settles_each_once(result.support, result.trade.rights, customer, result.term())
  }

  claim if succeeds {
    every settlement in result.support {
      settlement.pays_each_day_once(customer, result.term())
        and settlement.credits_the_right_contracts(customer, result.term())
    }
  }

  claim if succeeds { are_subscribed(result.trade.covered, result.subscriptions) }

  // The amounts.
  claim if succeeds {
    every contract in customer.contracts {
      if contract.signed is some(signed) { signed <= conversion_date }
    }
  }

  claim if succeeds { are_credited_with(bonus_percent, result.support, customer) }

  // Whatever the bonus, the company never gives back more than it was paid.
  claim if succeeds {
    every contract in customer.contracts {
      cents_credited(result.support, contract.id) <= contract.paid.units
    }
  }

  claim if succeeds { are_charged_by(terms, result.support, result.trade.rights) }
  claim if succeeds {
    every line in result.subscriptions { line.is_priced_by(terms, result.term()) }
  }

  claim if succeeds {
    result.totals.are_sums_of(result.subscriptions, result.support)
  }

  term = catalog.terms.trade_in.first_term(conversion_date, renewal_date)
  ledger = Ledger(customer)
  check_dates(ledger.lots, customer.contracts, conversion_date)
  contracts = Contracts(customer.contracts, ledger)
  support = Support(customer, term)

  stocks = stocks_in(ledger, catalog, contracts, support)
  trade = Trade(catalog, stocks, customer.installations, catalog.terms.editions_for_sale(buy), term)
  proof sum_in_step(
    trade.rights,
    ledger.lots,
    each => each.surrendered + each.kept,
    lot => lot.live,
  )

  settlements = settle_all(support, catalog, trade.rights, ledger, contracts)
  subscriptions = subscribe(catalog, trade.covered, term)
  Quote {
    customer: customer.name,
    currency: catalog.terms.currency,
    conversion_date,
    renewal_date: Date.from_day_number(term.end()),
    totals: add_up(subscriptions, settlements),
    trade,
    subscriptions,
    support: settlements,
  }
}

// Nothing may have happened after the conversion. But a contract that doesn't say when it was
// signed may begin on any day.
fn check_dates(lots: [Lot], contracts: [Contract], conversion_date: Date) {
  claim if succeeds {
    every lot in lots { lot.date <= conversion_date } and every contract in contracts {
      if contract.signed is some(signed) { signed <= conversion_date }
    }
  }

  if lots.first_where(lot => lot.date > conversion_date) is some(late) {
    fail Problem.after_conversion(late.id)
  }

  for contract in contracts {
    if contract.signed is some(signed) and signed > conversion_date {
      fail Problem.signed_after_conversion(contract.id)
    }
  }
}

// Finds each lot's lapse, and what the terms offer for its live licenses.
fn stocks_in(
  ledger: Ledger,
  catalog: Catalog,
  contracts: Contracts,
  support: Support,
) -> List<Stock> {
  proved require are_of_one_customer(ledger, contracts, support)
  claim if succeeds {
    result.size == ledger.lots.size and every at, stock in result {
      stock.lot == ledger.lots[at]
        and stock.is_new(catalog.terms)
        and has_its_lapse(stock, ledger.records, support.term)
    }
  }

  List.filled_by(ledger.lots.size, at => {
    lot = ledger.lots[at]
    lapsed_days = if lot.live == 0 { 0 } else { support.lapsed_days(contracts.history(ledger, at)) }
    Stock(catalog, lot, lapsed_days)
  })
}

// Charges and credits the support of every lot. There's a right for each lot in the ledger.
fn settle_all(
  take support: Support,
  catalog: Catalog,
  rights: [Right],
  ledger: Ledger,
  contracts: Contracts,
) -> List<Settlement> {
  spec customer = ledger.records
  spec term = old support.term
  proved require are_of_one_customer(ledger, contracts, support), support.settled == []
  proved require rights.size == ledger.lots.size and every at, right in rights {
    right.lot == ledger.lots[at].id and right.surrendered + right.kept == ledger.lots[at].live
  }

  claim if succeeds { are_settled(result, rights, customer, catalog.terms, term) }
  claim if succeeds {
    are_credited_with(catalog.terms.trade_in.credit_bonus_percent, result, customer)
  }

  for at, right in rights {
    // The lots before this one have been settled, and no other has.
    invariant are_settled(support.settled, rights[..at], customer, catalog.terms, term)

    spec before = support.settled
    if ledger.lots[at].live > 0 {
      settle_lot(edit support, catalog, right, contracts.history(ledger, at))
    }

    spec more = support.settled[before.size..]
    proof settles_one_more(before, more, rights, at, customer, catalog.terms, term)
  }

  spec plain = support.settled
  settlements = support.finish(catalog.terms.trade_in.credit_bonus_percent)
  proof stay_settled(settlements, plain, catalog.terms, rights, customer, term)
  settlements
}

// Kept licenses whose support has already run out are left without it.
fn settle_lot(edit support: Support, catalog: Catalog, right: Right, history: History) {
  spec before = old support.settled
  proved require support.knows(history, right.lot)
  claim support.term == old support.term and support.records == old support.records
  claim if succeeds {
    more = support.settled[before.size..]
    support.settled == before + more
      and are_settled(more, [right], support.records, catalog.terms, support.term)
  }

  Right { lot, surrendered, kept, .. } = right
  annual_support = catalog.product(right.product, lot).annual_support
  if surrendered > 0 {
    support.settle(
      Holding { lot, fate: :surrendered, licenses: surrendered, annual_support },
      history,
    )
  }

  if kept > 0 and support.is_running(history) {
    support.settle(Holding { lot, fate: :kept, licenses: kept, annual_support }, history)
  }
}

fn subscribe(catalog: Catalog, covered: [Covered], term: Period) -> List<Subscription> {
  proved require every each in covered { catalog.terms.edition(each.edition) is not none }
  claim if succeeds { are_subscribed(covered, result) }
  claim if succeeds {
    every line in result { line.is_priced_by(catalog.terms, term) }
  }

  var by_edition = Map<Text, Int>(), bought = Map<Text, Int>()
  for at, each in covered {
    invariant every name: Text {
      (by_edition.get(name) else 0) == cores_of(covered[..at], name)
        and (bought.get(name) else 0)
          == cores_of(covered[..at], name) - traded_cores(covered[..at], name)
    }

    by_edition[each.edition] = each.cores.checked_add(by_edition.get(each.edition) else 0)
      else fail Problem.too_large("the number of cores of {each.edition}")
    bought.get_or_insert(each.edition, 0) += each.bought_cores
  }

  percent = catalog.terms.trade_in.discount_percent
  var lines = List<Subscription>()
  for at, edition in catalog.terms.editions {
    // Without this, the proof takes a long search.
    invariant every line in lines { line.has_the_cores_of(covered) }
    invariant every line in lines { line.is_priced_by(catalog.terms, term) }
    invariant every name: Text {
      is_done = catalog.terms.editions[..at].any(earlier => earlier.name == name)
      subscribed(lines, name) == if is_done { cores_of(covered, name) } else { 0 }
    }

    cores = by_edition.get(edition.name) else continue
    bought_cores = bought[edition.name]
    price = prorate(edition.annual_core_price, cores, term)
    discount = discount_on(cores - bought_cores, edition.annual_core_price, percent, term)
    lines.push(Subscription { edition: edition.name, cores, bought_cores, price, discount })
  }

  lines
}

fn add_up(lines: [Subscription], support: [Settlement]) -> Totals {
  claim if succeeds { result.are_sums_of(lines, support) }

  subscriptions = total(lines, line => line.price)
  discount = total(lines, line => line.discount)
  support_charges = total(support.flat_map(each => each.charges), charge => charge.amount)
  support_credits = total(support.flat_map(each => each.credits), credit => credit.amount)
  proof sum_of_lists(support, each => each.charges, line => line.amount.units)
  proof sum_of_lists(support, each => each.credits, line => line.amount.units)
  charged =
    (subscriptions - discount).checked_add(support_charges) else fail Problem.too_large("a total")
  Totals {
    subscriptions,
    discount,
    support_charges,
    support_credits,
    due: charged - support_credits,
  }
}
