import ./samples { date, days, sample_terms, year }

test "the first term is the shortest one, unless a later renewal is asked for" {
  trade_in = sample_terms().trade_in
  start = date("2027-01-01")
  expect trade_in.first_term(start, none) == year(2027)
  expect trade_in.first_term(start, date("2028-01-01")) == year(2027)
  expect trade_in.first_term(start, date("2028-07-01")) == days("2027-01-01", "2028-06-30")
  expect trade_in.first_term(start, date("2027-12-31")) fails :renewal_too_soon(_)
  expect TradeIn { minimum_months: Int.max_value() }.first_term(start, none) fails :too_large(_)
}

test "an installation is rounded up to whole cores, and to the edition's minimum" {
  pro = sample_terms().editions[1]
  expect pro.cores_for(0.5) == 4
  expect pro.cores_for(4) == 4
  expect pro.cores_for(4.001) == 5
}

test "a license needs a conversion, and support that hasn't lapsed for too long" {
  Terms { products, trade_in, .. } = sample_terms()
  expect trade_in.obstacle(products[0], 30) is none
  expect trade_in.obstacle(products[0], 31) == :lapsed_too_long
  expect trade_in.obstacle(products[2], 0) == :no_conversion
  expect TradeIn { minimum_months: 1 }.obstacle(products[0], 9999) is none
}

test "terms that repeat a name or lack an edition are refused" {
  good = sample_terms()
  expect Catalog(Terms { ..good, editions: [] }) fails :unknown(:edition, "basic", "small")
  expect Catalog(Terms { ..good, editions: good.editions + good.editions }) fails :listed_twice(
    :edition,
    "basic",
  )
  expect Catalog(Terms { ..good, products: good.products + good.products }) fails :listed_twice(
    :product,
    "small",
  )
}
