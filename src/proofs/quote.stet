part of quote

proof fn settles_one_more(
  support: [Settlement],
  more: [Settlement],
  rights: [Right],
  at: Int,
  customer: Customer,
  terms: Terms,
  term: Period,
) {
  require 0 <= at < rights.size, every earlier in rights[..at] { earlier.lot != rights[at].lot }
  require are_settled(support, rights[..at], customer, terms, term)
  require are_settled(more, [rights[at]], customer, terms, term)
  claim are_settled(support + more, rights[..at + 1], customer, terms, term)
}

// These rules don't look at the amounts of credits, so they still hold after a bonus.
proof fn stay_settled(
  raised: [Settlement],
  plain: [Settlement],
  terms: Terms,
  rights: [Right],
  customer: Customer,
  term: Period,
) {
  require are_raised(raised, plain, terms.trade_in.credit_bonus_percent)
  require are_settled(plain, rights, customer, terms, term)
  claim settles_each_once(raised, rights, customer, term)
  claim are_charged_by(terms, raised, rights)
  claim every at, each in raised {
    each.pays_each_day_once(customer, term) and each.credits_the_right_contracts(customer, term)
  } by {
    each.settles_the_same_days_as(plain[at], customer, term)
  }
}
