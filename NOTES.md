# Notes

## Rules that always hold
1. A license that an upgrade has consumed can't be traded in again.
2. Every installation is either covered in full, in whole cores, or listed as a gap.
3. Each covered core is either traded, from a surrendered license, or bought, never both, and is billed once. Nobody gives up a license that could have been held back without uncovering or buying a core.
4. Moving to one renewal date leaves no day of support unpaid, and none paid for twice.
5. A support contract is never credited for more than was paid for it, even with a bonus.
6. No lapsed license is surrendered when the paid-up licenses of its edition could cover all of that edition's covered cores. Where cores may not be bought, no license is surrendered if the edition's other surrendered licenses, with its kept ones that may be traded and have a shorter lapse, could cover them all.
7. No day of a kept license's term is paid for by an older lot's contract when a later lot's contract paid for it too.
8. A core is bought only with `--buy`, in an edition that isn't `trade_in_only`, and never gets the trade-in discount.
9. No core is bought that the paid-up licenses being kept could have covered.
10. Where cores may be bought, there's no gap, and no lapsed license is surrendered unless its lapse costs less than the discount it earns.
11. The bonus never lowers a credit, never takes one above what was paid for its own licenses, and never changes a kept license's. A bonus of 0, or none, changes nothing.
12. The bonus changes nothing in a quote but the amounts of surrendered licenses' credits, the total credited and the amount due.
13. Terms or records that the command refuses to read are refused by the library's reading too, and the rest give the same quote either way.

## Other rules
- Only the licenses that installations need are surrendered. The rest stay perpetual, and if they still have support, it moves to the same renewal date.
- Each old product converts to one edition, and an edition's cores form one pool. So one license may be spread over several installations, but covers none of another edition.
- An upgrade is one for one, since a license is for one server.
- Where cores may not be bought, installations are served in the order that the customer lists them, from all the licenses that may be traded. One that doesn't fit is a gap and takes nothing, so a later, smaller one may still be covered.
- A gap needn't keep an old license to run on, since the records don't say which server a license is for.
- A license is *paid up* if it would owe for no day of lapse when surrendered, and otherwise *lapsed*, even if its support costs nothing. The *order of licenses* is the most cores first, then the shortest lapse, then purchases before upgrades, and then the order listed.
- Where cores may be bought, all the paid-up licenses are *counted*. The cores *short* are the installations' cores less the counted licenses' worth, rounded up, and never below zero. Each lapsed license, in that order, is counted too if what it alone would be charged is less than the discount on a subscription of just the cores by which it lowers the cores short. Both are rounded to the cent first, and one that ties is passed over and kept. The cores that are still short are bought.
- Where cores may be bought, an edition's lapsed licenses, other than those passed over, are surrendered in that order, only for the traded cores that all its paid-up licenses together couldn't cover. Its paid-up ones are surrendered, in that order, for whatever traded cores the full worth of those lapsed licenses leaves.
- Installations draw on all the surrendered licenses in that order, paid up or not. The ones that are listed first get the traded cores, and the rest are bought.
- An edition has one subscription, priced on all its cores. Its discount is what a subscription of only its traded cores would get.
- A lapse that runs up to the conversion date is charged if the license is surrendered. Older holes and overlaps count as settled. So any support on the eve of the conversion clears earlier lapses, also for `max_lapse_days`, since the company took the customer back when it granted that support.
- Cores of a surrendered license that no installation uses aren't subscribed or billed. They come to less than one license's worth for each edition.
- A license that never had support has lapsed since its original purchase.
- Support is charged at the terms' price for the license's present product, even for days before an upgrade. It's credited at what the contract cost.
- A kept license still has support if a contract covers the eve of the conversion or any later day. Otherwise it stays without support, and costs nothing.
- A contract that begins after the renewal date counts as support. A kept license that has only that contract gets it back, and is billed for the whole term.
- Where several contracts pay for one day of the term on a kept license, the one that stays is the one whose lot is latest in that license's chain of upgrades, then the one that begins first, and then the one that's listed first. The others are credited for that day.
- A lot's credits, kept or surrendered, are listed by contract in that same order, and by date within a contract. A run of days is one credit, except that a kept license's is split at the renewal date.
- A whole year costs the annual price, leap year or not, and other days cost their share of the year from the last anniversary. Each charge and discount is rounded to the nearest cent, with halves up. The sum of a contract's credits is rounded down, before any bonus.
- A surrendered license's credit is raised by `credit_bonus_percent` of itself, rounded down to the cent, but no higher than its ceiling, which README.md defines. A contract's bonuses also come out of what's left of its price after all its credits, kept licenses' too. If that isn't enough, they're given in the order of the quote's lines until it runs out.
- If the credits are more than the charges, the amount due is negative. Whether that's refunded or carried forward is left to the company.
- The renewal date is the first day that the quote doesn't pay for. If its month is too short for the conversion's day, the earliest one is that month's last day.
- One day's upgrades happened in the order listed. If a contract was signed that day too, its quantity says which of them came first.
- A contract may be signed before its lot's date, when the lot counts as having all its licenses. One that gives no `signed` is accepted whenever it begins.
- Records are refused if an id repeats, a name is unknown, a lot is dated or a contract's `signed` is after the conversion, an upgrade is dated or a contract ends before its lot, upgrades form a cycle or consume more than a lot has, or a contract's quantity isn't what its lot had at signing.
- An amount that doesn't fit in 64 bits is refused, and so is a billing year whose next anniversary is after 9999. But where cores may be bought, a lapse that costs too much to fit is passed over like any other that doesn't pay.
