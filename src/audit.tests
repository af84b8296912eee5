// Plays out a customer's history one license at a time, and then audits the quote that's made from
// the records, for each license and each day. The audit calls nothing that the quote was made with.
import time { Date }
import ./customer { Contract, Customer, Installation, Purchase, Upgrade }
import ./period { Period }
import ./quote { Quote }
import ./samples { date, sample_terms }
import ./support { Fate }
import ./terms { Catalog, Conversion, Product, Terms }
import ./units { Cores, Money, Percent }

type Few = Int where 1 <= it <= 4
type Pick = Int where 0 <= it <= 11
type Offset = Int where -40 <= it <= 40
type Length = Int where 0 <= it <= 90

type Event =
  | buy(product: Pick, quantity: Few)
  | upgrade(lot: Pick, product: Pick, quantity: Few)
  | sign(lot: Pick, first: Offset, length: Length, paid: u16)
  | install(is_pro: Bool, half_cores: Pick)
  | wait

// Days are counted from the conversion. The term is January, and nothing happens after `horizon`.
const renewal = 31
const horizon = 131

fn day(offset: Int) -> Date {
  date("2027-01-01").plus_days(offset) else panic("it's near 2027")
}

fn includes(period: Period, when: Date) -> Bool { period.first_day <= when <= period.last_day }

data License {
  lot: Text,
  product: Text,
  bought: Int,
  chain: List<Text>,  // The lots that it has been in, with the latest first.
  contracts: List<Contract> = [],
}

data World { today: Int = -45, licenses: List<License> = [], records: Customer }

fn World.play(edit self, id: Str, event: Event) {
  products = ["small", "large", "small", "retired", "medium", "medium"]
  match event {
    :buy(pick, quantity) => {
      product = products[pick % 6]
      @records.purchases.push(Purchase { id, date: day(@today), product, quantity })
      @licenses.grow_by(quantity, License { lot: id, product, bought: @today, chain: [id] })
    }
    :upgrade(lot, pick, most) => {
      from = @lot_for(lot) else return
      product = products[pick % 6]
      var quantity = 0
      for edit license in @licenses {
        if license.lot != from or quantity == most { continue }
        license = License { ..license, lot: id, product }
        license.chain.insert(0, id)
        quantity += 1
      }

      // The latest day is listed first, and one day's upgrades are in the order that they happened.
      position = @records.upgrades.count(each => each.date == day(@today))
      @records.upgrades.insert(position, Upgrade { id, date: day(@today), from, product, quantity })
    }
    :sign(pick, first, length, paid) => {
      lot = @lot_for(pick) else return
      contract = Contract {
        id,
        lot,
        quantity: @licenses.count(license => license.lot == lot),
        period: Period { first_day: day(first), last_day: day(max(first + length, @today)) },
        paid: Money(paid),
        signed: day(@today),
      }

      for edit license in @licenses {
        if license.lot == lot { license.contracts.push(contract) }
      }

      @records.contracts.push(contract)
    }
    :install(is_pro, half_cores) => {
      edition = if is_pro { "pro" } else { "basic" }
      cores = Cores.units(500 * (half_cores + 1))
      @records.installations.push(Installation { id, edition, cores })
    }
    :wait => if @today < 0 { @today += 5 }
  }
}

fn World.lot_for(self, pick: Pick) -> Text? {
  if @licenses.is_empty() { none } else { @licenses[pick % @licenses.size].lot }
}

fn License.prepaid(self, offset: Int) -> Int {
  when = day(offset)
  @contracts.count(contract => includes(contract.period, when))
}

// Walks back from the conversion to the last day that was paid for.
fn License.unpaid_since(self) -> Int {
  var since = 0
  while since > @bought and @prepaid(since - 1) == 0 { since -= 1 }
  since
}

// The days that each contract gets back, in the order that the quote has to list them.
fn License.credits(self, fate: Fate) -> List<(Text, Period)> {
  ranked = @contracts.sorted_by(contract => {
    place = @chain.find(contract.lot) else panic("it was in the lot at signing")
    (place, contract.period.first_day)
  })

  var credits = List<(Text, Period)>()
  for rank, contract in ranked {
    var is_in_run = false
    for offset in 0..=horizon {
      when = day(offset)
      is_first = not ranked[..rank].any(other => includes(other.period, when))
      stays = fate is :kept and offset < renewal and is_first
      is_credited = includes(contract.period, when) and not stays
      if is_credited and is_in_run and not (fate is :kept and offset == renewal) {
        credits[credits.size - 1].1.last_day = when
      } else if is_credited {
        credits.push((contract.id, Period { first_day: when, last_day: when }))
      }

      is_in_run = is_credited
    }
  }

  credits
}

fn audit_days(quote: Quote, license: License, fate: Fate, licenses: Int) {
  lines = quote.support.filter(line => line.lot == license.lot and line.fate == fate)
  if fate is :kept and every offset in -1..=horizon { license.prepaid(offset) == 0 } {
    expect lines == []
    return
  }

  expect lines.map(line => Int(line.licenses)) == [licenses]
  expect lines[0].credits.map(each => ("{each.contract}", each.period)) == license.credits(fate)
  since = if fate is :kept { 0 } else { license.unpaid_since() }
  for offset in -50..=horizon {
    when = day(offset)
    charged = lines[0].charges.count(charge => includes(charge.period, when))
    credited = lines[0].credits.count(credit => includes(credit.period, when))
    subscribed = Int(fate is :surrendered and 0 <= offset < renewal)
    if offset < since {
      expect charged == 0 and credited == 0
    } else {
      expect license.prepaid(offset) + charged + subscribed - credited == Int(offset < renewal)
    }
  }

  daily = if license.product == "large" { 200 } else { 100 }
  for charge in lines[0].charges {
    expect charge.amount.units == daily * licenses * length_of(charge.period)

    // A run of unpaid days is one charge, since each piece of it would be rounded by itself.
    next_day = charge.period.last_day.plus_days(1)
    expect lines[0].charges.all(other => other.period.first_day != next_day)
  }
}

fn length_of(period: Period) -> Int { period.first_day.through(period.last_day).size }

// What a license converts to in an edition.
fn half_cores(license: License, edition: Str) -> Int {
  match (license.product, edition) {
    ("small", "basic") => 5
    ("medium", "basic") => 8
    ("large", "pro") => 16
    else => 0
  }
}

fn audit_lots(quote: Quote, world: World) {
  expect quote.trade.rights.sum(right => right.surrendered + right.kept) == world.licenses.size
  for right in quote.trade.rights {
    held = world.licenses.filter(license => license.lot == right.lot)
    expect right.surrendered + right.kept == held.size

    var granted: Cores = 0
    for license in held[..right.surrendered] {
      expect license.product != "retired" and license.unpaid_since() >= -30
      granted += Cores.units(500 * (half_cores(license, "basic") + half_cores(license, "pro")))
      audit_days(quote, license, :surrendered, right.surrendered)
    }

    expect right.cores_assigned <= granted
    for license in held[right.surrendered..] { audit_days(quote, license, :kept, right.kept) }
  }
}

// Of two lots of one product, the one with the shorter lapse is used up first, or else the one
// that's listed first.
fn audit_ties(quote: Quote, world: World) {
  rights = quote.trade.rights
  for a, traded in rights {
    for b, other in rights {
      if traded.product == other.product and traded.surrendered > 0 and other.kept > 0 {
        expect (world.lapse_of(traded.lot), a) <= (world.lapse_of(other.lot), b)
      }
    }
  }
}

fn World.lapse_of(self, lot: Str) -> Int {
  license = @licenses.first_where(each => each.lot == lot) else panic("the lot has a live license")
  -license.unpaid_since()
}

// Covers the installations in order, counting in half cores.
fn audit_gaps(quote: Quote, world: World, for_sale: [Text]) {
  eligible = world.licenses.filter(license => license.unpaid_since() >= -30)
  for (edition, minimum) in [("basic", 1), ("pro", 4)] {
    supply = eligible.sum(license => half_cores(license, edition))
    var used = 0
    for each in world.records.installations {
      if each.edition != edition { continue }
      cores = max(minimum, (each.cores.units + 999) / 1000)
      fits = for_sale.has(edition) or 2 * (used + cores) <= supply
      expect quote.trade.gaps.any(gap => gap.installation == each.id) == not fits
      if fits { used += cores }
    }

    expect quote.subscriptions.filter(line => line.edition == edition).sum(line => line.cores)
      == used
  }
}

// No surrendered license could have been held back, and no lapsed one goes if the paid-up ones
// would have done. Where cores aren't for sale, none goes if shorter lapses would have done.
fn audit_surrenders(quote: Quote, world: World, edition: Str, is_for_sale: Bool) {
  lines = quote.subscriptions.filter(line => line.edition == edition)
  traded = 2 * lines.sum(line => line.cores - line.bought_cores)
  licenses = world.licenses.filter(each => half_cores(each, edition) > 0)
  paid_up = licenses.filter(each => each.unpaid_since() == 0).sum(each => half_cores(each, edition))
  surrendered = quote.trade.rights.flat_map(right => {
    copy licenses.filter(each => each.lot == right.lot).first_items(right.surrendered)
  })

  worth = surrendered.sum(each => half_cores(each, edition))
  for license in surrendered {
    expect worth - half_cores(license, edition) < traded
    expect license.unpaid_since() == 0 or paid_up < traded

    on_hand = licenses.filter(each => each.unpaid_since() > license.unpaid_since())
      + surrendered.filter(each => each.unpaid_since() <= license.unpaid_since())
    others = on_hand.sum(each => half_cores(each, edition)) - half_cores(license, edition)
    expect is_for_sale or others < traded
  }

  // Each traded core is paid for, and the paid-up licenses that are kept wouldn't make one more.
  lapsed =
    surrendered.filter(each => each.unpaid_since() < 0).sum(each => half_cores(each, edition))
  expect traded <= worth
  expect lines.all(line => line.bought_cores == 0) or paid_up + lapsed < traded + 2
}

// An edition that isn't for sale is quoted just as it is without buying.
fn audit_unchanged(quote: Quote, without: Quote, edition: Str) {
  expect quote.subscriptions.filter(line => line.edition == edition)
    == without.subscriptions.filter(line => line.edition == edition and line.bought_cores == 0)
  expect quote.trade.covered.filter(each => each.edition == edition)
    == without.trade.covered.filter(each => each.edition == edition and each.bought_cores == 0)
  expect quote.trade.rights.filter(right => right.conversion?.edition == edition)
    == without.trade.rights.filter(right => right.conversion?.edition == edition)
}

fn audit_credits(quote: Quote, contract: Contract) {
  bought = contract.quantity * length_of(contract.period)
  var cents = 0, license_days = 0
  for line in quote.support {
    for credit in line.credits.filter(each => each.contract == contract.id) {
      days = line.licenses * length_of(credit.period)
      cents += credit.amount.units
      license_days += days

      // Each line is less than a cent from its own share of the price.
      expect (credit.amount.units * bought - contract.paid.units * days).abs() < bought
    }
  }

  expect cents <= contract.paid.units
  expect cents == contract.paid.units * license_days / bought
}

// Works the whole quote out from the one that has no bonus, so nothing else can have changed.
fn audit_bonus(quote: Quote, plain: Quote, contracts: [Contract], percent: Percent) {
  var expected = plain
  for contract in contracts {
    for at, line in plain.support {
      for position, credit in line.credits {
        if line.fate is :kept or credit.contract != contract.id { continue }
        ceiling = contract.paid.units * line.licenses / contract.quantity
        if credit.amount.units >= ceiling { continue }
        raised = min(credit.amount.units * (10_000 + percent.units) / 10_000, ceiling)
        offered = raised - credit.amount.units
        bonus = Money.units(min(offered, contract.paid.units - cents_back(expected, contract)))
        expected.support[at].credits[position].amount += bonus
        expected.totals.support_credits += bonus
        expected.totals.due -= bonus
      }
    }

    expect cents_back(plain, contract) <= cents_back(quote, contract) <= contract.paid.units
  }

  expect quote == expected
}

fn cents_back(quote: Quote, contract: Contract) -> Int {
  credits = quote.support.flat_map(line => line.credits)
  credits.filter(each => each.contract == contract.id).sum(each => each.amount.units)
}

fn terms_for_audit() -> Terms {
  var terms = sample_terms()
  terms.trade_in.minimum_months = 1
  conversion = Conversion { edition: "basic", cores: 4 }
  terms.products.push(Product { name: "medium", annual_support: 365, conversion })
  terms
}

test "a quote passes an audit of every license and every day" (
  start: [Event; 12],
  rest: List<Event>,
  bonus: Percent,
) {
  var world = World { records: Customer { name: "Acme" } }
  world.play("first", :buy(0, 4))
  for at, event in start { world.play("a{at}", event) }
  for at, event in rest { world.play("b{at}", event) }

  var terms = terms_for_audit()

  // With a discount this large, some lapses are worth paying for and some aren't.
  terms.trade_in.discount_percent = 50
  for_sale: List<Text> = ["basic", "pro"][..each(0..=2)].map(name => "{name}")
  for edit edition in terms.editions { edition.trade_in_only = not for_sale.has(edition.name) }
  without = Quote(Catalog(terms), world.records, day(0))
  quote = Quote(Catalog(terms), world.records, day(0), buy: not for_sale.is_empty())

  expect quote.renewal_date == day(renewal)
  audit_lots(quote, world)
  audit_ties(quote, world)
  audit_gaps(quote, world, for_sale)
  for edition in ["basic", "pro"] {
    audit_surrenders(quote, world, edition, for_sale.has(edition))
    if not for_sale.has(edition) { audit_unchanged(quote, without, edition) }
  }

  for contract in world.records.contracts { audit_credits(quote, contract) }

  terms.trade_in.credit_bonus_percent = bonus
  raised = Quote(Catalog(terms), world.records, day(0), buy: not for_sale.is_empty())
  audit_bonus(raised, quote, world.records.contracts, bonus)
}

// Few of the histories above use up a contract's price. Here several lots share two contracts,
// which begin close to the conversion.
test "bonuses stop at the price of a contract that has hardly been used" (
  upgrades: [(Pick, Pick, Few); 3],
  contracts: [(Pick, Length, u16); 2],
  half_cores: [Pick; 3],
  bonus: Percent,
) {
  var world = World { today: -15, records: Customer { name: "Acme" } }
  world.play("first", :buy(0, 4))
  for at, (used, length, paid) in contracts { world.play("c{at}", :sign(0, -used, length, paid)) }
  for at, (lot, product, most) in upgrades { world.play("u{at}", :upgrade(lot, product, most)) }
  for at, size in half_cores { world.play("i{at}", :install(at == 0, size)) }

  var terms = terms_for_audit()
  plain = Quote(Catalog(terms), world.records, day(0))
  terms.trade_in.credit_bonus_percent = bonus
  audit_bonus(Quote(Catalog(terms), world.records, day(0)), plain, world.records.contracts, bonus)
}

type Step = Int where 0 <= it <= 2

// These records aren't played out, so they're in any order, and may name any lot or quantity. Those
// that get a quote are kept. Crediting a contract for too many licenses would panic.
test "a contract that begins after the term is refunded to the cent, whatever the upgrades" (
  upgrades: [(Pick, Step, Few); 8],
  contracts: [(Pick, Step, u16); 3],
) {
  catalog = Catalog(sample_terms())
  bought = Purchase { id: "0", date: day(-9), product: "small", quantity: 8 }
  var records = Customer {
    name: "Acme",
    purchases: [bought],
    installations: [Installation { id: "db", edition: "basic", cores: 6 }],
  }

  for (from, step, quantity) in upgrades {
    lots = records.upgrades.size + 1
    more = Upgrade {
      id: "{lots}",
      date: day(step - 5),
      from: "{from % lots}",
      product: "small",
      quantity,
    }

    var trial = records
    trial.upgrades.insert(from / 2 % lots, more)
    _ = Quote(catalog, trial, day(0)) catch _ { continue }
    records = trial
  }

  period = Period { first_day: day(400), last_day: day(406) }
  for at, (pick, step, paid) in contracts {
    lot = "{pick % (records.upgrades.size + 1)}"
    for quantity in 1..=8 {
      var trial = records
      trial.contracts.push(Contract {
        id: "{at} {quantity}",
        lot,
        quantity,
        period,
        paid: Money(paid),
        signed: day(step - 5),
      })

      _ = Quote(catalog, trial, day(0)) catch :wrong_quantity(_, _, _, _) { continue }
      records = trial
    }
  }

  quote = Quote(catalog, records, day(0))
  expect quote.totals.support_credits.units == records.contracts.sum(each => each.paid.units)
}
