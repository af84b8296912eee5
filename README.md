# Trading in old licenses

This library is for a database company that's moving its customers from perpetual, per-server licenses to subscriptions that are priced by the core. Given the company's terms and one customer's records, it makes a conversion quote with one renewal date. The quote says which old licenses are surrendered, which installations they cover, what support is charged or credited, and what's due.

The company's sales or billing staff can get a quote from the command, and its programmers can call the library from their own systems.

## A quote from the command

Run these in this folder:

    stet build
    tmp/main example/terms.json example/customer.json --on 2027-04-01

The second prints this quote:

    Conversion quote for Harbor Freightways
    Converts on 2027-04-01. Everything renews on 2028-04-01.

    Old rights:
      Lot  Product     Licenses  Upgraded  Surrendered  Kept  Cores used  Conversion
      P-1  Standard           6         2            3     1           6  2.5 Team each
      P-2  Enterprise         1         0            1     0           4  8 Advanced each
      P-3  Enterprise         1         0            0     1           0  support lapsed too long
      U-1  Enterprise         2         0            2     0          16  8 Advanced each

    Covered installations:
      Installation  Edition   Cores  From
      orders        Advanced     20  U-1 (16), P-2 (4)
      intranet      Team          4  P-1 (4)
      staging       Team          2  P-1 (2)

    Gaps, which this quote doesn't cover:
      Installation  Edition   Cores
      warehouse     Advanced     12

    Subscriptions:
      Edition   Cores      Price   Discount
      Team          6   2,400.00    -360.00
      Advanced     20  22,000.00  -3,300.00

    Support adjustments:
      Lot  Licenses       For                 Days                       Amount
      P-1  3 surrendered  unused S-1          2027-04-01 to 2027-06-30  -673.15
      P-1  1 kept         support to renewal  2027-07-01 to 2028-03-31   676.23
      P-2  1 surrendered  lapsed support      2027-02-01 to 2027-03-31   969.86
      U-1  2 surrendered  unused S-1          2027-04-01 to 2027-06-30  -448.76

    Subscriptions      24,400.00
    Trade-in discount  -3,660.00
    Support charged     1,646.09
    Support credited   -1,121.91
    Amount due (USD)   21,264.18

`--on` is the conversion date. Add `--renew 2028-07-01` for a later renewal than the terms' shortest, or `--json` for the quote as JSON. Add `--buy` to buy the cores that old licenses don't cover, which prints [example/quote-buy.txt](example/quote-buy.txt).

The command exits with 0 for a quote, even one with gaps, 1 if the input is refused, 2 for a wrong command line or a file that can't be read, and 3 if the quote couldn't be written.

## A quote from the library

Make a project, with `LIBRARY` set to this folder's full path. `company` is a scope of your choice.

    stet new caller tool empty
    cd caller
    stet add "$LIBRARY" company/trade_in
    cp "$LIBRARY"/example/*.json src

Put this in src/main.stet:

    import time { Date }
    import company/trade_in { Catalog, Customer, Quote, Terms }

    const terms_json: Str = embed "terms.json"
    const customer_json: Str = embed "customer.json"

    fn main() {
      catalog = Catalog(Terms.from_json(terms_json))
      customer = Customer.from_json(customer_json)
      conversion_date = Date.of(2027, 4, 1) else panic("that's a real date")
      quote = Quote(catalog, customer, conversion_date)

      Console.print("{quote.totals.due} {quote.currency} is due")
      for gap in quote.trade.gaps { Console.print("{gap.installation} needs {gap.cores} cores") }
    }

Then `stet run` prints:

    21264.18 USD is due
    warehouse needs 12 cores

To buy cores, add `buy: true` to the call of `Quote`. `Catalog` checks the terms, and one serves any number of customers. Both calls fail with a `Problem` if they refuse their input, and neither reads a file or the clock. You can also build terms and records in code, from the types that [trade_in.stet](trade_in.stet) lists.

**Read JSON with `from_json`. Other readers, such as `json.decode`, may skip unknown fields,** and then a misspelled `upgrades` brings consumed licenses back with no warning. `from_json` takes text or bytes, and fails with a `Malformed` on anything that the command can't read.

## The input

[example/](example) has both files. Money has at most two decimal places, and cores three. A percentage is from 0 to 100, with at most two places, and is 0 if it's left out. A field in brackets may be left out, and an unknown field is refused.

| In the terms | Fields |
|-|-|
| `currency` | A label for all amounts |
| `editions`, the subscriptions | `name`, `annual_core_price`, [`minimum_cores`] for each installation, [`trade_in_only`] as `true` if its cores can't be bought |
| `products`, the old licenses | `name`, `annual_support` for one license, [`conversion`] of one license to `cores` of an `edition` |
| `trade_in` | `minimum_months` of the first term, [`discount_percent`] off the subscriptions, [`max_lapse_days`] without support after which a license can't be traded, [`credit_bonus_percent`] added to surrendered licenses' support credits |

| In a customer's records | Fields |
|-|-|
| `name` | |
| [`purchases`] | `id`, `date`, `product`, `quantity` |
| [`upgrades`] | `id`, `date`, `from` a lot, `product`, `quantity` |
| [`contracts`] for support | `id`, `lot`, `quantity`, `paid`, a `period` from `first_day` through `last_day`, [`signed`] if not on its first day |
| [`installations`], the most important first | `id`, `edition`, `cores` |

Each purchase and each upgrade makes a *lot* of licenses, which is named by its id. A contract covers all the licenses that its lot had at signing, and follows them through later upgrades. List a contract that spans several lots as one for each, and a purchase that's only partly supported as two.

## How a quote is made

1. Licenses that no upgrade has consumed are *live*. They convert to cores, which are pooled by edition.
2. Each installation is rounded up to whole cores and to its edition's minimum. In the order listed, it gets all of those or is a *gap*. But with `--buy`, cores *may be bought* in any edition that isn't `trade_in_only`, and there it buys those that it lacks.
3. Only the licenses that are needed are surrendered, and the rest are kept. A license has *lapsed* if its support stopped short of the conversion, and the longest lapses are spared first. Where cores may be bought, a lapsed license is surrendered only if its lapse costs less than the discount it earns.
4. A surrendered license is charged for its lapse. It's credited for its prepaid days from the conversion on, and any bonus is part of that credit's amount.
5. A kept license that still has support is charged for the term's unpaid days, and credited for days that are paid twice or fall after the term.

[NOTES.md](NOTES.md) has the rules that must always hold, and the details of ties, rounding and refusals.

## Warnings and limits

**This needn't be the cheapest quote, since lapses are compared in days and not in money.** A shorter lapse is preferred even if it costs more, because its product's support is dearer or because it takes more licenses.

**With `--buy`, only a license's lapse is weighed against its discount.** The support that it's billed if it's kept isn't, and nor is the credit or bonus that it would get if it were surrendered. Licenses are weighed one at a time, so one that completes no whole core earns nothing, even if two would complete one. So this needn't be the cheapest quote either.

**A kept license whose support reaches the eve of the conversion is billed for the term, even if no installation needs it.** The records can't decline that. On the example's terms, nine spare Enterprise licenses whose support ends on the eve add 54,000.00.

**The bonus stops at a credit's *ceiling*, which is what was paid for its own licenses.** With a bonus of 10, one of two licenses on a contract that cost 12,000, with 5,700 of its half unused, gets back 6,000 and not 6,270. Nor does a contract ever get back more than its price.

**Long histories are slow.** 200,000 ordinary records take under a second, but each live lot is traced back through all its upgrades and their contracts. 50,000 upgrades from a lot with 240 contracts take about half a second, and 20,000 from one with 20,000 contracts take about 25 seconds. It takes about 2 seconds to settle 50,000 separate runs of paid days in one term, or to weigh 50,000 lots that each need the most steps, which is about 1,000.

## What's proved, checked and tested

### Proved of every quote

The three rules in [SPEC.md](SPEC.md) are proved of every quote that's returned:

1. **A license that an upgrade consumed is never traded in.** In each lot, the licenses that are surrendered, kept and consumed add up to its quantity.
2. **Every installation is covered in whole cores or listed as a gap.** It's listed exactly once, with the fewest whole cores that meet both its size and its edition's minimum.
3. **No day of support is unpaid or paid for twice.** For surrendered licenses, and kept ones that still have support, each day of the term is paid for exactly once, and no later day stays paid for. A surrendered license's lapse is paid for once too. Any other hole or overlap before the conversion is neither charged nor credited.

These are proved as well:

- As many licenses are surrendered or kept as were bought, and each lot has the ratio that the terms allow for its product and its lapse.
- Every covered core is either bought or comes from a surrendered license of its edition. No license could have been held back without uncovering or buying a core.
- Where cores may not be bought, none is. An installation there is a gap exactly when it doesn't fit after those that are covered before it. No license is surrendered there if the other surrendered ones, with the kept ones that may be traded and have a shorter lapse, would do.
- Where cores may be bought, there's no gap. The bought cores are just those that are short after all the paid-up licenses and the surrendered lapsed ones. A lapsed license that may be traded is surrendered there exactly when, at its turn, its lapse costs less than the discount it earns.
- Of an edition's licenses with the same lapse, those that are worth most go first, and then those that come first in the quote. The exception is a lapsed license where cores may be bought.
- Each credit goes to a contract that paid for those licenses on those days. Where contracts overlap in a kept license's term, the latest lot's stays.
- The bonus lowers no credit, changes no kept license's, and takes none above its ceiling or up by more than the terms' percentage. A contract gets all its bonuses within those limits, or else exactly its price.
- Subscriptions are for just the covered cores. Each subscription and support charge is priced for its own days at the terms' annual price, and each discount is on the traded cores alone. Turning an annual price into the price of those days is only tested, and so what a lapse costs or earns rests on tests too.
- The totals add up the lines. The term is no shorter than the terms allow, and no lot's date or contract's `signed` is after the conversion.

### Checked on each call

A contract is never credited for more days of support than it bought for all its licenses, or else the call panics. Given that, it's proved that its credits before any bonus add up to those days' share of its price, rounded down, and that with the bonus they come to no more than was paid.

### Only tested

The proofs say nothing about a call that fails, so only tests show that good records get a quote without a panic, and bad ones the right refusal. These also rest on tests:

- The price of part of a year, or of several, agrees with a day-by-day model.
- A run of unpaid days is one charge. A contract's run of credited days is one credit, except that a kept license's is split at the renewal date.
- Each credit, before any bonus, is within a cent of its share of the contract's price.
- The bonus changes nothing in the rest of the quote, and goes to the earlier credits when a contract's price can't cover them all.
- The installations that are listed first get the traded cores, and draw them from the surrendered lots in the order that NOTES.md gives.
- The library and the command read JSON alike, and the command reads its options and prints the quote correctly.

[src/audit.tests](src/audit.tests) also plays out generated histories and checks their quotes for each license and each day, as a check on the definitions that the proofs rest on.

## Changing the program

Start at `Quote.new` in [src/quote.stet](src/quote.stet), which has the quote's claims and its steps. [src/stock.stet](src/stock.stet) follows one lot from live to surrendered or kept. A module's code is in src, the definitions for its claims are in src/claims, and its lemmas are in src/proofs. A rule's worked cases are in the .tests file that's named for it, and are written with the helpers in [src/cases.tests](src/cases.tests).

To check a change, run `stet prove --thorough` and then `stet test --thorough --scripts`.
