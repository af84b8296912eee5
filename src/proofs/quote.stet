part of quote

proof fn settles_one_more(
  support: [Settlement],
  more: [Settlement],
  rights: [Right],
  at: Int,
  customer: Customer,
  term: Period,
) {
  require 0 <= at < rights.size, every earlier in rights[..at] { earlier.lot != rights[at].lot }
  require settles_each_once(support, rights[..at], customer, term)
  require settles_each_once(more, [rights[at]], customer, term)
  claim settles_each_once(support + more, rights[..at + 1], customer, term)
}
