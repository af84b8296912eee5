# Trading in old licenses

A library that converts a customer's perpetual, per-server database licenses into subscriptions that are priced by the core. It works out which old licenses are still live, assigns them to installations, credits unused support, and returns a quote with one renewal date, the rights surrendered and any installations that aren't covered. If asked, it buys the cores that the old licenses don't cover. A small command drives it.

## The command

    stet build
    tmp/main example/terms.json example/customer.json --on 2027-04-01

That prints [example/quote.txt](example/quote.txt). `--on` is the conversion date. Add `--renew 2028-07-01` for a later renewal than the terms' shortest, or `--json` for the quote as JSON. With `--buy`, it [buys cores](#buying-cores), and prints [example/quote-buy.txt](example/quote-buy.txt).

It exits with 0 for a quote, even one with gaps, 1 if the input is refused, 2 for a wrong command line or a file that can't be read, and 3 if the quote couldn't be written.

## The library

In your own project, run `stet add DIR company/trade_in`, where DIR is this folder and `company` is a scope of your choice. [trade_in.stet](trade_in.stet) lists what you can import.

    import time { Date }
    import company/trade_in { Catalog, Customer, Quote, Terms }

    pub fn print_gaps(terms_json: Str, customer_json: Str, conversion_date: Date) {
      terms = Terms.from_json(terms_json)
      customer = Customer.from_json(customer_json)
      quote = Quote(Catalog(terms), customer, conversion_date)
      for gap in quote.trade.gaps { Console.print("{gap.installation} needs {gap.cores} cores") }
    }

**Read JSON with `from_json`. Other readers, such as `json.decode`, may skip unknown fields,** and then a misspelled `upgrades` brings consumed licenses back with no warning. `from_json` takes text or bytes, and reads no file. It accepts just what the command can read, and otherwise fails with a `Malformed`, which prints as the command's reason. You can also build terms and records in code.

To buy cores, add `buy: true` to the call of `Quote`. `Catalog` checks the terms, and one serves any number of customers. Both calls fail with a `Problem`, and neither reads a file or the clock. Start reading at [src/quote.stet](src/quote.stet).

## The input

[example/](example) has both files. Money has at most two decimal places, and cores three. A percentage is from 0 to 100, with at most two places, and is 0 if it's left out. A field in brackets may be left out, and an unknown field is refused.

| In the terms | Fields |
|-|-|
| `currency` | A label for all amounts |
| `editions`, the subscriptions | `name`, `annual_core_price`, [`minimum_cores`] for each installation, [`trade_in_only`] as `true` if its cores can't be bought |
| `products`, the old licenses | `name`, `annual_support` for one license, [`conversion`] of one license to `cores` of an `edition` |
| `trade_in` | `minimum_months` of the first term, [`discount_percent`] off the subscriptions, [`max_lapse_days`] without support after which a license can't be traded, [`credit_bonus_percent`] added to surrendered licenses' support credits as a [bonus](#the-bonus) |

| In a customer's records | Fields |
|-|-|
| `name` | |
| [`purchases`] | `id`, `date`, `product`, `quantity` |
| [`upgrades`] | `id`, `date`, `from` a lot, `product`, `quantity` |
| [`contracts`] for support | `id`, `lot`, `quantity`, `paid`, a `period` from `first_day` through `last_day`, [`signed`] if not on its first day. A `signed` after the conversion is refused |
| [`installations`], the most important first | `id`, `edition`, `cores` |

Each purchase and each upgrade makes a *lot* of licenses, which is named by its id. A contract covers all the licenses that its lot had at signing, and follows them through later upgrades. List a contract that spans several lots as one for each, and a purchase that's only partly supported as two.

## How a quote is made

Without `--buy`, or in an edition that's `trade_in_only`:

1. An upgrade consumes licenses, and grants as many of its own product. The others are live.
2. Live licenses convert to cores, which are pooled by edition.
3. Each installation is rounded up to whole cores and to its edition's minimum. In the order listed, it gets all of those or is a gap.
4. An edition's licenses that may be traded are grouped by their days of lapse. Paid-up ones, which owe for none, are at 0. From the longest lapse to the shortest, each group surrenders licenses only for the covered cores that are left after the full worth of those already surrendered, and of all those in shorter groups. The rest are kept. Licenses go by the most cores, then the shortest lapse, then purchases before upgrades, and then the order listed. Each group surrenders in that order, and installations draw on all the surrendered licenses in that order.
5. A surrendered license is credited for its prepaid days from the conversion on, with any [bonus](#the-bonus), and charged for any lapse that runs up to the conversion.
6. A kept license that still has support is charged for the term's unpaid days, and credited for days that are paid twice or fall after the term. Of the contracts that paid for a day, the one that stays is that of the latest lot in the license's chain of upgrades, then the one that begins first, and then the one that's listed first.

**Lapses are compared in days, not money, so this needn't be the cheapest quote.** A shorter lapse is preferred even if it costs more, because its product's support is dearer or because it takes more licenses. The prices of other choices aren't compared.

**A kept license whose support reaches the eve of the conversion is billed for the term, even if no installation needs it.** The records can't decline that. On the example's terms, nine spare Enterprise licenses whose support ends on the eve add 54,000.00.

## The bonus

Each support credit for surrendered licenses is raised by `credit_bonus_percent` of itself, rounded down to the cent. A credit for kept licenses gets none. The bonus is part of the credit's amount, so it has no line or field of its own. It's worked out the same way with and without `--buy`, and plays no part in choosing which licenses are surrendered or which cores are bought.

**The bonus never takes a credit above what was paid for its own licenses.** A credit's *ceiling* is its contract's price, times the licenses that the credit is for, divided by the contract's quantity, rounded down to the cent. So with a bonus of 10, one of two licenses on a contract that cost 12,000, with 5,700 of its half unused, gets back 6,000 and not 6,270. A credit that's already at its ceiling, or that rounding has left a cent above it, gets no bonus and isn't lowered.

**A contract is never credited for more than was paid for it, even with a bonus.** Its bonuses come out of what's left of its price after all its credits, kept licenses' too. If rounding has left too little, they're given in the order of the quote's lines until it runs out.

## Buying cores

With `--buy`, every other edition has no gaps, and each of its whole cores is either *traded* or *bought*. Installations are rounded up and support is settled as above, but licenses are chosen like this:

1. All the edition's paid-up licenses are counted. The cores *short* are the installations' cores less the counted licenses' worth, rounded up, and never below zero.
2. Its lapsed licenses are weighed one at a time, in the order above. One is counted too if what it alone would be charged is less than the discount it earns. That's the discount on a subscription, for this term, of just the cores by which it lowers the cores short. Both are rounded to the cent. Otherwise, even on a tie, it's passed over and the next is weighed.
3. The cores that are still short are bought.
4. The counted lapsed licenses are surrendered, and then paid-up ones, in order, for whatever traded cores the full worth of those leaves. The rest are kept.
5. Installations draw on the surrendered licenses in the order listed, until the traded cores run out.

An edition still has one subscription, priced on all its cores. Its discount is what a subscription of only its traded cores would get.

**Only a license's lapse is weighed against its discount.** Nothing else is, such as the support that a license is billed if it's kept, or the credit that it would get if it were surrendered. Nor are licenses weighed together: one that completes no whole core earns nothing, even if two would complete one. So this needn't be the cheapest quote either.

In the library and in JSON, each covered installation and each subscription always has `bought_cores`, which may be 0. Its `cores` include those, and `shares` lists only lots, so it may be empty. A printed quote has "Bought" columns only if it buys a core.

## What's proved, and what isn't

These are proved of every `Quote` that's returned. The claims are on `Quote.new`, and [src/lineage.stet](src/lineage.stet) defines, from the records alone, which contracts paid for a lot, how far back in its upgrades they are, and when it had lapsed.

Turning an annual price into the price of a period is only tested. The rules below on subscriptions, charges, discounts and what a lapse costs or earns all rest on that.

**Licenses**

- In each lot, the licenses that are surrendered, kept and consumed by upgrades add up to its quantity. So a consumed license is never traded in.
- Every lot leads back to a purchase, and none is dated after the conversion. As many licenses are surrendered or kept as were bought.
- Each lot has the ratio that the terms give its product. It has none only if they give none, or if its lapse is longer than they allow.

**Installations**

Here an edition's licenses are just those that may be traded: live, with a ratio, and not lapsed for too long.

- Each installation is listed exactly once, as covered or as a gap, with the fewest whole cores that are both what it runs on and its edition's minimum.
- Cores are bought only with `--buy`, in an edition that isn't `trade_in_only`, and such an edition has no gap.
- Where cores may not be bought, an installation is a gap exactly when its cores, with those of the ones that are covered before it, are more than its edition's licenses convert to. No gap could be filled with what's left at the end.
- Every covered core is either bought or comes from a surrendered license of the right edition, never both. No license could have been held back without uncovering or buying a core.
- A lapsed license is surrendered only if all its edition's paid-up licenses couldn't cover the traded cores, by themselves or with the other lapsed ones that are surrendered.
- Where cores may not be bought, no license is surrendered if its edition's other surrendered licenses, together with the kept ones that have a shorter lapse, could cover all its covered cores.
- Where cores may be bought, they're just those that are short after all the paid-up licenses, kept or not, and the surrendered lapsed ones. A lapsed license is surrendered there exactly when, at its turn, its lapse costs less than the discount it earns.
- An edition's licenses that are worth the most cores are surrendered first. But a license may go ahead of one with a longer lapse, and where cores may be bought, a lapsed one may be passed over.
- Of licenses with the same ratio and edition, those with the shortest lapse are surrendered first, and then those that come first in the quote. Again, where cores may be bought, a lapsed one may be passed over.
- Of an edition's surrendered lots, only the last in the order of drawing has cores left unused.

**Support**

- A lot's surrendered licenses are settled exactly once, and so are its kept ones if they still have support. Nothing else is settled.
- For those licenses, each day of the term, and of a surrendered license's lapse, ends up paid for exactly once. No day after the term stays paid for, and no prepaid day is billed. Any other hole or overlap before the conversion, such as a kept license's lapse, is neither charged nor credited.
- Each credit goes to a contract that paid for those licenses on those days.
- On a kept license, no day of the term stays paid for by an older lot's contract when a later lot's paid for it too. An overlap within a lot is credited to the contract that begins later, or else is listed later.
- The credits for a lot's kept licenses, and those for its surrendered ones, are listed by contract in the order that says which one stays, and then by date.

**Amounts**

- No contract gives a `signed` that's after the conversion. One that gives none is credited however late it begins.
- An edition's covered cores are all in one subscription, which has no others, and has as many bought cores as its installations do.
- Each subscription and each support charge is priced for its own days, at the annual price in the terms. Each discount is the terms' percentage of the price of the traded cores alone, to the nearest cent.
- Adding the bonus lowers no credit, changes no kept license's, and raises no other by more than the terms' percentage of it, rounded down. It takes no credit above its ceiling. A contract's credits either all get their bonuses, in full or as far as their ceilings, or add up to exactly what was paid for it. How a contract's total is divided among its credits before the bonus is only tested.
- The totals add up the lines. The customer, the currency and both dates are the ones given, and the term is no shorter than the terms allow.

**Checked on every call:** a contract is never credited for more license days than it bought, or else the call panics. Given that, it's proved that its credits before any bonus add up to those days' share of its price, rounded down, and that with the bonus they come to no more than was paid.

**Only tested:**

- That good records get a quote without a panic, and bad ones the right refusal. The proofs say nothing about a call that fails.
- The price of part of a year, or of several, which is compared with a day-by-day model.
- That a run of unpaid days is one charge, and so is rounded once. Likewise a contract's run of credited days is one credit, except that a kept license's is split at the renewal date.
- That each credit, before any bonus, is within a cent of its own share of the contract's price.
- Which of a contract's credits get their bonuses when its price can't cover them all.
- That a quote with a bonus differs from one without only in surrendered licenses' credits, the total credited and the amount due.
- Which of an edition's installations get its bought cores, and how an installation's traded cores are split among the surrendered lots.
- Reading JSON, and that the library and the command read it alike.
- The command: reading its options, and printing the quote.

[src/audit.tests](src/audit.tests) plays out generated histories one license at a time, and checks their quotes for each license and each day, so it would notice a mistake in the definitions that the proofs rest on. [src/buying.tests](src/buying.tests) compares quotes that buy with a model that weighs one license at a time. [test/large.sh](test/large.sh) quotes 200,000 records, which takes under a second with or without `--buy`, and [test/library.sh](test/library.sh) calls the library from another project.

Each live lot is traced back through all its upgrades and their lots' contracts, so the time grows with the number of lots times the length of their histories. 50,000 upgrades from a lot with 240 contracts take about half a second, but 20,000 from one with 20,000 contracts take about 25 seconds. Tens of thousands of separate runs of paid days in one term are slow too: a chain of 50,000 upgrades, each with a one-day contract in a term of 373 years, takes about 2 seconds. Weighing a lot's lapses takes at most about 1,000 steps, however many licenses it has, and 50,000 lots that each need all of those take about 2 seconds.
