# Trading in old licenses

A library that converts a customer's perpetual, per-server database licenses into subscriptions that are priced by the core. It works out which old licenses are still live, assigns them to installations, credits unused support, and returns a quote with one renewal date, the rights surrendered and any installations that aren't covered. A small command drives it.

## The command

    stet build
    tmp/main example/terms.json example/customer.json --on 2027-04-01

That prints [example/quote.txt](example/quote.txt). `--on` is the conversion date. Add `--renew 2028-07-01` for a later renewal than the terms' shortest, or `--json` for the quote as JSON.

It exits with 0 for a quote, even one with gaps, 1 if the input is refused, 2 for a wrong command line or a file that can't be read, and 3 if the quote couldn't be written.

## The library

    import time { Date }
    import /src/customer { Customer }
    import /src/quote { Quote }
    import /src/terms { Catalog, Terms }

    pub fn print_gaps(terms: Terms, customer: Customer, conversion_date: Date) {
      quote = Quote(Catalog(terms), customer, conversion_date)
      for gap in quote.trade.gaps { Console.print("{gap.installation} needs {gap.cores} cores") }
    }

`Catalog` checks the terms, and one serves any number of customers. Both calls fail with a `Problem`, and neither reads a file or the clock. Start reading at [src/quote.stet](src/quote.stet).

## The input

[example/](example) has both files. Money has at most two decimal places, and cores three. A field in brackets may be left out, and an unknown field is refused.

| In the terms | Fields |
|-|-|
| `currency` | A label for all amounts |
| `editions`, the subscriptions | `name`, `annual_core_price`, [`minimum_cores`] for each installation |
| `products`, the old licenses | `name`, `annual_support` for one license, [`conversion`] of one license to `cores` of an `edition` |
| `trade_in` | `minimum_months` of the first term, [`discount_percent`] off the subscriptions, [`max_lapse_days`] without support after which a license can't be traded |

| In a customer's records | Fields |
|-|-|
| `name` | |
| [`purchases`] | `id`, `date`, `product`, `quantity` |
| [`upgrades`] | `id`, `date`, `from` a lot, `product`, `quantity` |
| [`contracts`] for support | `id`, `lot`, `quantity`, `paid`, a `period` from `first_day` through `last_day`, [`signed`] if not on its first day |
| [`installations`], the most important first | `id`, `edition`, `cores` |

Each purchase and each upgrade makes a *lot* of licenses, which is named by its id. A contract covers all the licenses that its lot had at signing, and follows them through later upgrades. List a contract that spans several lots as one for each, and a purchase that's only partly supported as two.

## How a quote is made

1. An upgrade consumes licenses, and grants as many of its own product. The others are live.
2. Live licenses convert to cores, which are pooled by edition.
3. Each installation is rounded up to whole cores and to its edition's minimum. In the order listed, it gets all of those or is a gap.
4. The licenses that were drawn on are surrendered. The rest are kept.
5. A surrendered license is credited for its prepaid days from the conversion on, and charged for any lapse that runs up to the conversion.
6. A kept license that still has support is charged for the term's unpaid days, and credited for days that are paid twice or fall after the term.

## What's proved, and what isn't

Proved of every `Quote` that's returned:

- In each lot, the licenses that are surrendered, kept and consumed by upgrades add up to its quantity. So a consumed license is never traded in.
- Each installation is listed exactly once, as covered or as a gap. A covered one gets a whole number of cores, and at least as many as it runs on.
- At the ratios that the quote shows, each lot's surrendered licenses are enough for the cores that are assigned from it, are of the right edition, and wouldn't be enough with one fewer.

Proved of the steps, while the code that joins them is only tested:

- An installation is a gap only if the cores left in its edition's pool can't cover it.
- When a license's support is settled against the contracts that were found for it, each day of the term, and of a surrendered license's lapse, ends up paid for exactly once. No later day is paid for, and no prepaid day is billed. Finding those contracts, and choosing which licenses to settle, is only tested.

Checked on every call: a contract is never credited for more days than it bought. Given that, it's proved that the credits worked out for it never exceed what was paid, and equal it once every day is credited. That the quote shows those amounts is only tested.

Only tested: that good records get a quote and bad ones the right refusal, eligibility, that the ratios and minimums come from the terms, that the fewest licenses are surrendered, prices and totals, and the command's input and output. [src/audit.tests](src/audit.tests) plays out generated histories, and checks their quotes for each license and each day. [test/large.sh](test/large.sh) quotes 200,000 records, which takes under a second.
