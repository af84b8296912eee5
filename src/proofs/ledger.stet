part of ledger

// Each lot's source is the one that its upgrade names.
pub proof fn Ledger.source_is_as_recorded(self, at: Int) {
  require 0 <= at < @lots.size
  claim match @lots[at].source {
    some(source) => source < @lots.size
      and at >= @records.purchases.size
      and upgrade_to(@records, @lots[at].id) == at - @records.purchases.size
      and @records.upgrades[at - @records.purchases.size].from == @lots[source].id
    none => at < @records.purchases.size
      and upgrade_to(@records, @lots[at].id) is none
      and @records.purchases.first_where(each => each.id == @lots[at].id) == @records.purchases[at]
  }
}

proof fn Ledger.has_origin(self, at: Int, steps: Int) {
  require 0 <= at < @lots.size, steps >= @rank(at)
  claim origin_within(@records, @lots[at].id, steps) is not none
  decreases steps

  if @lots[at].source is some(source) { @has_origin(source, steps - 1) }
}
