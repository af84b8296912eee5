// Which licenses are surrendered. The worked cases come first, and then a slow model.
import ./cases { charges, customer_with, example_terms, fates, lot, quote_for, wider_terms }
import ./coverage { assign }
import ./customer { Customer }
import ./pool { Need, Share }
import ./samples { days, installation, purchase, sample_quote, stock_of, upgrade }

// Support that's paid up at the conversion, and support that has lapsed for one day.
const last_year = days("2026-04-01", "2027-03-31")
const a_day_short = days("2026-03-31", "2027-03-30")

test "a paid-up license is surrendered in place of a lapsed one that's worth more" {
  lots = [lot("OLD", "Enterprise", 1), lot("NEW", "Business", 1, last_year, 3000, "2026-04-01")]
  quote = quote_for(customer_with(lots, "Advanced", [4]), wider_terms())
  expect fates(quote) == [(0, 1), (1, 0)]
  expect quote.support.all(line => line.charges == [] and line.credits == [])
  expect quote.totals.due == 3740
}

test "paid-up licenses are surrendered first, even if that takes more of them" {
  lots = [lot("OLD", "Enterprise", 1), lot("NEW", "Business", 3, last_year, 9000, "2026-04-01")]
  quote = quote_for(customer_with(lots, "Advanced", [13]), wider_terms())
  expect fates(quote) == [(0, 1), (3, 0)] and quote.totals.due == 12_155
}

test "a lapsed license that has to go may leave nothing for the paid-up ones to cover" {
  lots = [lot("OLD", "Enterprise", 1), lot("NEW", "Business", 1, last_year, 3000, "2026-04-01")]
  quote = quote_for(customer_with(lots, "Advanced", [7]), wider_terms())
  expect fates(quote) == [(1, 0), (0, 1)]
  expect charges(quote) == ["OLD 60000.00", "NEW 3000.00"] and quote.totals.due == 69_545
}

test "a lapsed license that has to go counts in full, and is drawn on in its turn" {
  lots = [lot("OLD", "Enterprise", 1), lot("NEW", "Business", 3, last_year, 9000, "2026-04-01")]
  quote = quote_for(customer_with(lots, "Advanced", [20]), wider_terms())
  expect fates(quote) == [(1, 0), (2, 1)] and quote.totals.due == 81_700
  expect quote.trade.covered[0].shares
    == [Share { lot: "OLD", cores: 8 }, Share { lot: "NEW", cores: 12 }]
}

test "a license with a short lapse is surrendered in place of a larger one with a long lapse" {
  var terms = wider_terms()
  terms.editions[1].trade_in_only = each(false, true)
  lots = [lot("OLD", "Enterprise", 1), lot("NEW", "Business", 1, a_day_short, 3000)]
  quote = quote_for(customer_with(lots, "Advanced", [4]), terms, buy: each(false, true))
  expect quote.totals.due == 3748.20
  expect fates(quote) == [(0, 1), (1, 0)] and charges(quote) == ["NEW 8.20"]
}

test "a long lapse is charged only for the cores that shorter ones can't cover" {
  lots = [lot("OLD", "Enterprise", 2), lot("NEW", "Business", 1, a_day_short, 3000)]
  quote = quote_for(customer_with(lots, "Advanced", [14]), wider_terms())
  expect quote.totals.due == 73_098.20
  expect fates(quote) == [(1, 1), (1, 0)] and charges(quote) == ["OLD 60000.00", "NEW 8.20"]
  expect quote.trade.covered[0].shares
    == [Share { lot: "OLD", cores: 8 }, Share { lot: "NEW", cores: 6 }]
}

test "a long lapse that has to be charged may leave nothing for a shorter one to cover" {
  lots = [lot("OLD", "Enterprise", 1), lot("NEW", "Business", 1, a_day_short, 3000)]
  quote = quote_for(customer_with(lots, "Advanced", [7]), wider_terms())
  expect fates(quote) == [(1, 0), (0, 1)] and quote.totals.due == 66_545
}

test "of licenses whose lapses tie, the one with more cores is surrendered" {
  lots = [
    lot("OLD", "Enterprise", 1, a_day_short, 6000),
    lot("NEW", "Business", 1, a_day_short, 3000),
  ]

  quote = quote_for(customer_with(lots, "Advanced", [4]), wider_terms())
  expect fates(quote) == [(1, 0), (0, 1)]
  expect charges(quote) == ["OLD 16.39"] and quote.totals.due == 3756.39
}

test "of equal licenses, the one with the shortest lapse is surrendered" {
  quote = sample_quote(Customer {
    name: "Acme",
    purchases: [purchase("A", "small", 1, "2026-12-10"), purchase("B", "small", 1, "2026-12-20")],
    installations: [installation("a", "basic", 2)],
  })

  expect quote.trade.rights.map(right => Int(right.surrendered)) == [0, 1]
  expect quote.totals.support_charges == 12
}

test "of equal licenses, a purchase goes before an upgrade, even an earlier one" {
  lots = [
    lot("P", "Standard", 1, last_year),
    lot("Q", "Enterprise", 1, days("2026-06-01", "2027-03-31"), bought: "2026-06-01"),
  ]

  var customer = customer_with(lots, "Advanced", [8])
  customer.upgrades.push(upgrade("U", "P", "Enterprise", 1, "2026-05-01"))
  quote = quote_for(customer, example_terms())
  expect fates(quote) == [(0, 0), (1, 0), (0, 1)]
  expect charges(quote) == ["U 6000.00"] and quote.totals.due == 13_480
}

// The rest compares `assign` with a slow model of the rule, which gives up one license at a time.

type Few = Int where 0 <= it <= 4
type Small = Int where 1 <= it <= 12
type Lapse = Int where 1 <= it <= 3

data License { lot: Text, cores: Cores, lapse: Int }

fn edition_name(is_pro: Bool) -> Text {
  if is_pro { "pro" } else { "basic" }
}

fn worth_of(licenses: [License]) -> Cores { Cores.units(licenses.sum(each => each.cores.units)) }

// The most cores first, then the shortest lapse, and then as listed.
fn licenses_in_order(stocks: [Stock], edition: Str) -> List<License> {
  var licenses = List<License>()
  for stock in stocks.sorted_by(each => each.lapsed_days) {
    if stock.conversion is some(conversion) and conversion.edition == edition {
      licenses.grow_by(stock.lot.live, License {
        lot: stock.lot.id,
        cores: conversion.cores,
        lapse: stock.lapsed_days,
      })
    }
  }

  licenses.sorted_by(each => -each.cores)
}

fn to_surrender(licenses: [License], covered: Cores) -> List<License> {
  var chosen = List<Size>(), worth: Cores = 0
  for lapse in reverse Set.of(licenses.map(each => each.lapse)).keys().sorted() {
    shorter = worth_of(licenses.filter(each => each.lapse < lapse))
    for at, license in licenses {
      if license.lapse == lapse and worth + shorter < covered {
        chosen.push(at)
        worth += license.cores
      }
    }
  }

  chosen.sorted().map(at => licenses[at])
}

// Takes half a core at a time from the first license that has any left.
fn draw(edit licenses: List<License>, cores: Int) -> List<Share> {
  var by_lot = Map<Text, Cores>()
  for _ in 0..2 * cores {
    edit license = licenses.first_where(each => each.cores > 0) else panic("enough were chosen")
    license.cores -= 0.5
    by_lot.get_or_insert(license.lot, 0) += 0.5
  }

  by_lot.map((lot, drawn) => Share { lot, cores: drawn })
}

test "the gaps, the licenses that are surrendered and each share are those of the model" (
  lots: [(Bool, Few, Small, Lapse?); 8],
  installations: [(Bool, Small); 5],
) {
  stocks = List.filled_by(lots.size, at => {
    (is_pro, licenses, half_cores, lapse) = lots[at]
    conversion = Conversion { edition: edition_name(is_pro), cores: Cores.units(500 * half_cores) }
    stock_of("L{at}", licenses, conversion, lapse else 0)
  })

  needs = installations.map(((is_pro, cores)) => {
    Need { installation: "db", edition: edition_name(is_pro), cores }
  })

  coverage = assign(stocks, needs, Set())
  for edition in ["basic", "pro"] {
    licenses = licenses_in_order(stocks, edition)
    placements = coverage.placements.filter(each => each.need.edition == edition)
    var covered: Cores = 0
    for each in placements {
      fits = covered + Cores(each.need.cores) <= worth_of(licenses)
      expect (each.shares is not none) == fits
      if fits { covered += Cores(each.need.cores) }
    }

    var surrendered = to_surrender(licenses, covered)
    for stock in coverage.stocks.filter(each => each.conversion?.edition == edition) {
      expect stock.surrendered() + stock.kept() == licenses.count(each => each.lot == stock.lot.id)
      expect stock.surrendered() == surrendered.count(each => each.lot == stock.lot.id)
    }

    for each in placements {
      if each.shares is some(shares) { expect shares == draw(edit surrendered, each.need.cores) }
    }
  }
}

test "with no lapse, no fewer licenses would cover as much, and no gap could be filled" (
  lots: [(Few, Small); 3],
  needs: List<Small>,
) {
  // Each lot has a number of licenses, and what one is worth in quarters of a core.
  stocks = List.filled_by(3, at => {
    conversion = Conversion { edition: "basic", cores: Cores.units(250 * lots[at].1) }
    stock_of("L{at}", lots[at].0, conversion)
  })

  coverage =
    assign(stocks, needs.map(cores => Need { installation: "db", edition: "basic", cores }), Set())
  var covered = 0, gaps = List<Int>()
  for each in coverage.placements {
    if each.shares is none { gaps.push(each.need.cores) } else { covered += each.need.cores }
  }

  quarters = lots.sum(((licenses, worth)) => licenses * worth)
  expect gaps.all(cores => 4 * (covered + cores) > quarters)

  var enough = List<Int>()
  for a in 0..=lots[0].0 {
    for b in 0..=lots[1].0 {
      for c in 0..=lots[2].0 {
        if a * lots[0].1 + b * lots[1].1 + c * lots[2].1 >= 4 * covered { enough.push(a + b + c) }
      }
    }
  }

  expect enough.min() == coverage.stocks.sum(stock => stock.surrendered())
}
