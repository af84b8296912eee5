# Notes

## Rules that always hold
1. A license that an upgrade has consumed can't be traded in again.
2. Every installation is either covered in full, in whole cores, or listed as a gap.
3. Moving to one renewal date leaves no day of support unpaid, and none paid for twice.
4. Each covered core is billed once, and is either traded from a surrendered license or bought, never both. Cores may be bought only with `--buy`, in an edition that isn't `trade_in_only`. Such an edition has no gap, and a bought core never gets the trade-in discount.
5. No license is surrendered that could have been held back without uncovering or buying a core, and no lapsed one is if its edition's paid-up licenses could cover all that edition's covered cores.
   - Where cores may not be bought, no license is surrendered if the edition's other surrendered licenses, with its kept ones that may be traded and have a shorter lapse, could cover them all.
   - Where they may, no core is bought that the kept paid-up licenses could have covered, and no lapsed license is surrendered unless its lapse costs less than the discount it earns.
6. No day of a kept license's term is paid for by an older lot's contract when a later lot's contract paid for it too.
7. A contract is never credited for more than was paid for it, even with a bonus. The bonus only raises surrendered licenses' credits, and takes none above what was paid for its own licenses. It changes nothing else but the total credited and the amount due.
8. Terms or records that the command refuses to read are refused by the library's reading too, and the rest give the same quote either way.

## Other rules

### Records
- An upgrade is one for one, since a license is for one server.
- One day's upgrades happened in the order listed. If a contract was signed that day too, its quantity says which of them came first.
- A contract may be signed before its lot's date, when the lot counts as having all its licenses. One that gives no `signed` is accepted whenever it begins.
- Records are refused if an id repeats, a name is unknown, a lot is dated or a contract's `signed` is after the conversion, an upgrade is dated or a contract ends before its lot, upgrades form a cycle or consume more than a lot has, or a contract's quantity isn't what its lot had at signing.

### Choosing licenses
- A license covers no cores of another edition than the one that its product converts to, but it may be spread over several installations.
- A gap takes nothing, so a later, smaller installation may still be covered. It needn't keep an old license to run on, since the records don't say which server a license is for.
- The *order of licenses* is the most cores first, then the shortest lapse, then purchases before upgrades, and then the order listed. Installations draw on all the surrendered licenses in that order.
- Where cores may not be bought, an edition's licenses that may be traded are grouped by their days of lapse, with the paid-up ones at 0. From the longest lapse to the shortest, each group surrenders licenses, in that order, only for the covered cores that are left after the full worth of those already surrendered, and of all those in shorter groups.
- Cores of a surrendered license that no installation uses aren't subscribed or billed. They come to less than one license's worth for each edition.

### Where cores may be bought
- All the edition's paid-up licenses are *counted*. The cores *short* are the installations' cores less the counted licenses' worth, rounded up, and never below zero. Those that are still short after the weighing are bought.
- Lapsed licenses are weighed in the order of licenses. One is counted if what it alone would be charged is less than the discount on a subscription, for this term, of just the cores by which it lowers the cores short. Both are rounded to the cent first. Otherwise, even on a tie, it's *passed over* and kept, and the next is weighed.
- The counted lapsed licenses are surrendered, and then paid-up ones, in order, for whatever traded cores the full worth of those leaves.
- The installations that are listed first get the traded cores, and the rest are bought.
- An edition has one subscription, priced on all its cores. Its discount is what a subscription of only its traded cores would get.
- A printed quote has "Bought" columns only if it buys a core. In the library and in JSON, each covered installation and each subscription always has `bought_cores`, which may be 0. Its `cores` include those, and `shares` lists only lots, so it may be empty.

### Support
- A license that would owe for any day of lapse is lapsed, even if its support costs nothing. One that never had support has lapsed since its original purchase.
- Holes and overlaps that don't run up to the conversion count as settled. So any support on the eve of the conversion clears earlier lapses, also for `max_lapse_days`, since the company took the customer back when it granted that support.
- Support is charged at the terms' price for the license's present product, even for days before an upgrade. It's credited at what the contract cost.
- A kept license still has support if a contract covers the eve of the conversion or any later day. Otherwise it stays without support, and costs nothing. If its only contract begins after the renewal date, it gets that back, and is billed for the whole term.
- Where several contracts pay for one day of a kept license's term, the one that stays is that of the latest lot in the license's chain of upgrades, then the one that begins first, and then the one that's listed first.
- A lot's credits, kept or surrendered, are listed by contract in that same order, and by date within a contract.

### Amounts and dates
- A whole year costs the annual price, leap year or not, and other days cost their share of the year from the last anniversary. Each charge and discount is rounded to the nearest cent, with halves up. The sum of a contract's credits is rounded down, before any bonus.
- A credit's bonus is rounded down to the cent. So is its ceiling, which is its contract's price, times the licenses that the credit is for, divided by the contract's quantity. A credit that rounding has left a cent above its ceiling stays as it is.
- A contract's bonuses come out of what's left of its price after all its credits, kept licenses' too. If that isn't enough, they're given in the order of the quote's lines until it runs out.
- If the credits are more than the charges, the amount due is negative. Whether that's refunded or carried forward is left to the company.
- The renewal date is the first day that the quote doesn't pay for. If its month is too short for the conversion's day, the earliest one is that month's last day.
- An amount that doesn't fit in 64 bits is refused, and so is a billing year whose next anniversary is after 9999. But where cores may be bought, a lapse that costs too much to fit is passed over like any other that doesn't pay.
