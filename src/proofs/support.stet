part of support

// A history's periods pay for each day as often as the records say.
proof fn pays_as_recorded(history: History, prepaid: [Period], customer: Customer, lot: Str) {
  require history.is_of(customer, customer.contracts, lot)
  require prepaid == history.contracts.map(at => customer.contracts[at].period)
  claim every day: Int { times_in(prepaid, day) == times_prepaid(customer, lot, day) } by {
    count_by_positions(
      history.contracts,
      customer.contracts,
      each => is_covered(customer, lot, each),
      each => each.period.has(day),
    )
  }
}
