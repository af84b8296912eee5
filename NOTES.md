# Notes

## Open questions
SPEC.md is a short brief. These are the answers that the program gives until the owner says otherwise.

- **Does a customer have to trade in every license?** No. Only the licenses that installations need are surrendered. The rest stay perpetual, and if they still have support, it moves to the same renewal date.
- **May one license's cores be spread over several installations?** Yes. The cores of an edition form one pool.
- **May cores of one edition cover an installation of another?** No. Each old product converts to one edition.
- **Can an upgrade merge several licenses into one?** No. A license is for one server, so an upgrade is one for one.
- **Who goes without when there are too few cores?** Installations are served in the order that the customer lists them. One that doesn't fit is a gap and takes nothing, so a later, smaller one may still be covered.
- **Are old holes and overlaps in support put right?** No. A lapse that runs up to the conversion date is charged if the license is surrendered. All else before the conversion counts as settled. So one free day of support on the eve of the conversion clears ten years without any, and gets past `max_lapse_days`. The alternative is to count every unpaid day since the purchase.
- **Which of two overlapping contracts is credited on a kept license?** The one that begins later, or else is listed later. So a customer who upgrades, and buys 6,000 of support while 900 for the old product still runs, gets the 6,000 back and keeps the support. The alternative is to credit the contract for the older product.
- **Should a quote surrender the fewest licenses, or cost the least?** The fewest. Two cores take an 8-core license that owes 60,000 for a lapse, if the terms allow that lapse, though a paid-up 2.5-core license would do. The alternative is to draw on paid-up licenses first.
- **Does a gap keep an old license to run on?** Not always, since the records don't say which server a license is for. With two 8-core licenses and servers of 9 and 8 cores, both licenses go to the first, and the second is left with none. The alternative is to hold one back for each gap.
- **Does a contract that begins after the renewal date count as support?** Yes. A kept license that has only that contract gets it back, and is billed for the whole term. The alternative is to credit it and leave the license without support.
- **May a contract be signed before its lot's date, or after the conversion?** Yes, and it counts like any other, so a backdated one clears a lapse. Before its date, a lot counts as having all its licenses. The alternative is to refuse those records.
- **What if the credit is more than the charges?** The amount due is negative. Whether that's refunded or carried forward is left to the company.

## Rules that always hold
1. A license that an upgrade has consumed can't be traded in again.
2. Every installation is either covered in full, in whole cores, or listed as a gap.
3. Every covered core comes from a surrendered license, and nobody gives up a license that isn't needed.
4. Moving to one renewal date leaves no day of support unpaid, and none paid for twice.
5. A support contract is never credited for more than was paid for it.

## Other rules
- Licenses that are worth the most cores are surrendered first, even if they owe for a lapse. Ties go to the shortest lapse, then to purchases before upgrades, and then to the order listed.
- Cores of a surrendered license that no installation uses aren't subscribed or billed. They come to less than one license's worth for each edition.
- A license that never had support has lapsed since its original purchase.
- Support is charged at the terms' price for the license's present product, even for days before an upgrade. It's credited at what the contract cost.
- A kept license still has support if a contract covers the eve of the conversion or any later day. Otherwise it stays without support, and costs nothing.
- A whole year costs the annual price, leap year or not, and other days cost their share of the year from the last anniversary. Each charge and discount is rounded to the nearest cent, with halves up. The sum of a contract's credits is rounded down.
- The renewal date is the first day that the quote doesn't pay for. If its month is too short for the conversion's day, the earliest one is that month's last day.
- One day's upgrades happened in the order listed. If a contract was signed that day too, its quantity says which of them came first.
- Records are refused if an id repeats, a name is unknown, a lot is dated after the conversion, an upgrade is dated or a contract ends before its lot, upgrades form a cycle or consume more than a lot has, or a contract's quantity isn't what its lot had at signing.
- An amount that doesn't fit in 64 bits is refused, and so is a billing year whose next anniversary is after 9999.
