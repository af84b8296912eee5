# Trading in old licenses

A library that converts a customer's perpetual, per-server database licenses into subscriptions that are priced by the core. It works out which old licenses are still live, assigns them to installations, credits unused support, and returns a quote with one renewal date, the rights surrendered and any installations that aren't covered. A small command drives it.

## The command

    stet build
    tmp/main example/terms.json example/customer.json --on 2027-04-01

That prints [example/quote.txt](example/quote.txt). `--on` is the conversion date. Add `--renew 2028-07-01` for a later renewal than the terms' shortest, or `--json` for the quote as JSON.

It exits with 0 for a quote, even one with gaps, 1 if the input is refused, 2 for a wrong command line or a file that can't be read, and 3 if the quote couldn't be written.

## The library

In your own project, run `stet add DIR company/trade_in`, where DIR is this folder and `company` is a scope of your choice. [trade_in.stet](trade_in.stet) lists what you can import.

    import time { Date }
    import company/trade_in { Catalog, Customer, Quote, Terms }

    pub fn print_gaps(terms: Terms, customer: Customer, conversion_date: Date) {
      quote = Quote(Catalog(terms), customer, conversion_date)
      for gap in quote.trade.gaps { Console.print("{gap.installation} needs {gap.cores} cores") }
    }

`Catalog` checks the terms, and one serves any number of customers. Both calls fail with a `Problem`, and neither reads a file or the clock. Start reading at [src/quote.stet](src/quote.stet).

## The input

[example/](example) has both files. Money has at most two decimal places, and cores three. A field in brackets may be left out, and an unknown field is refused.

| In the terms | Fields |
|-|-|
| `currency` | A label for all amounts |
| `editions`, the subscriptions | `name`, `annual_core_price`, [`minimum_cores`] for each installation |
| `products`, the old licenses | `name`, `annual_support` for one license, [`conversion`] of one license to `cores` of an `edition` |
| `trade_in` | `minimum_months` of the first term, [`discount_percent`] off the subscriptions, [`max_lapse_days`] without support after which a license can't be traded |

| In a customer's records | Fields |
|-|-|
| `name` | |
| [`purchases`] | `id`, `date`, `product`, `quantity` |
| [`upgrades`] | `id`, `date`, `from` a lot, `product`, `quantity` |
| [`contracts`] for support | `id`, `lot`, `quantity`, `paid`, a `period` from `first_day` through `last_day`, [`signed`] if not on its first day. A `signed` after the conversion is refused |
| [`installations`], the most important first | `id`, `edition`, `cores` |

Each purchase and each upgrade makes a *lot* of licenses, which is named by its id. A contract covers all the licenses that its lot had at signing, and follows them through later upgrades. List a contract that spans several lots as one for each, and a purchase that's only partly supported as two.

## How a quote is made

1. An upgrade consumes licenses, and grants as many of its own product. The others are live.
2. Live licenses convert to cores, which are pooled by edition.
3. Each installation is rounded up to whole cores and to its edition's minimum. In the order listed, it gets all of those or is a gap.
4. An edition's lapsed licenses are surrendered only for the covered cores that all its paid-up licenses together couldn't cover. Paid-up ones, which owe for no day of lapse, are surrendered for whatever the full worth of those leaves uncovered. The rest are kept. Each kind goes by the most cores, then the shortest lapse, then purchases before upgrades, and then the order listed. Installations draw on all the surrendered licenses in that order.
5. A surrendered license is credited for its prepaid days from the conversion on, and charged for any lapse that runs up to the conversion.
6. A kept license that still has support is charged for the term's unpaid days, and credited for days that are paid twice or fall after the term. Of the contracts that paid for a day, the one that stays is that of the latest lot in the license's chain of upgrades, then the one that begins first, and then the one that's listed first.

This needn't be the cheapest quote possible. Licenses are chosen by those rules, and the prices of other choices aren't compared.

## What's proved, and what isn't

These are proved of every `Quote` that's returned. The claims are on `Quote.new`, and [src/lineage.stet](src/lineage.stet) defines, from the records alone, which contracts paid for a lot, how far back in its upgrades they are, and when it had lapsed.

**Licenses**

- In each lot, the licenses that are surrendered, kept and consumed by upgrades add up to its quantity. So a consumed license is never traded in.
- Every lot leads back to a purchase, and none is dated after the conversion. As many licenses are surrendered or kept as were bought.
- Each lot has the ratio that the terms give its product. It has none only if they give none, or if its lapse is longer than they allow.

**Installations**

- Each is listed exactly once, as covered or as a gap, with the fewest whole cores that are both what it runs on and its edition's minimum.
- It's a gap exactly when its cores, with those of the ones that are covered before it, are more than its edition's live licenses convert to. No gap could be filled with what's left at the end.
- Every covered core comes from a surrendered license of the right edition. No license could have been held back without uncovering a core.
- A lapsed license is surrendered only if all its edition's paid-up licenses couldn't cover the covered cores, by themselves or with the other lapsed ones that are surrendered.
- No license is surrendered while one of that edition that's worth more is kept, unless the surrendered one is paid up and the kept one has lapsed.
- Of licenses with the same ratio and edition, those with the shortest lapse are surrendered first, and then those that come first in the quote.
- Of an edition's surrendered lots, only the last in the order of drawing has cores left unused.

**Support**

- A lot's surrendered licenses are settled exactly once, and so are its kept ones if they still have support. Nothing else is settled.
- For those licenses, each day of the term, and of a surrendered license's lapse, ends up paid for exactly once. No later day stays paid for, no earlier day is touched, and no prepaid day is billed.
- Each credit goes to a contract that paid for those licenses on those days.
- On a kept license, no day of the term stays paid for by an older lot's contract when a later lot's paid for it too. An overlap within a lot is credited to the contract that begins later, or else is listed later.
- The credits for a lot's kept licenses, and those for its surrendered ones, are listed by contract in the order of step 6, and then by date.

**Amounts**

- No contract gives a `signed` that's after the conversion.
- The cores that are subscribed in each edition are those of its covered installations.
- Each subscription and each support charge is what `prorate` makes of the price in the terms, and each discount is the terms' percentage, to the nearest cent. `prorate` itself is only tested.
- The totals add up the lines. The customer, the currency and both dates are the ones given, and the term is no shorter than the terms allow.

**Checked on every call:** a contract is never credited for more license days than it bought, or else the call panics. Given that, it's proved that its credits in the quote add up to those days' share of its price, rounded down, and so to no more than was paid.

**Only tested:**

- That good records get a quote without a panic, and bad ones the right refusal. The proofs say nothing about a call that fails.
- The price of part of a year, or of several, which is compared with a day-by-day model.
- That a run of unpaid days is one charge, and so is rounded once, that a contract's run of credited days is split only at the renewal date, and that each credit is within a cent of its own share of the contract's price.
- How an installation's cores are split among the surrendered lots.
- The command: reading its JSON and options, and printing the quote.

[src/audit.tests](src/audit.tests) plays out generated histories one license at a time, and checks their quotes for each license and each day, so it would notice a mistake in the definitions that the proofs rest on. [test/large.sh](test/large.sh) quotes 200,000 records, which takes under a second, and [test/library.sh](test/library.sh) calls the library from another project.

Each live lot is traced back through all its upgrades and their lots' contracts, so the time grows with the number of lots times the length of their histories. 50,000 upgrades from a lot with 240 contracts take about half a second, but 20,000 from one with 20,000 contracts take about 25 seconds. Tens of thousands of separate runs of paid days in one term are slow too: a chain of 50,000 upgrades, each with a one-day contract in a term of 373 years, takes about 2 seconds.
