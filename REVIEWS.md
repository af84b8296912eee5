# Reviews

The owner has decided all the cases in the two reviews of 2027-01-08. Cases 2 and 3 of the first and case 4 of the second were faults, and have been fixed. The others are settled as the program answers them.

## 2027-01-08, at 3b1b9b9

**No bug was found.**

### What was tried
- 20,000 random histories through the built command, against a separate model that goes by license and by day, in exact fractions. They had ties, same-day upgrades and contracts, overlaps, leap days, parts of cores, `--buy`, `--renew` and bonuses, which reached a contract's price in about 4,000. The licenses chosen, shares, gaps, priced lines and amounts due all agreed.
- Bonuses at and past each limit and in odd notation, amounts near 64 bits, the years 0 and 9999, and names with control characters.
- Repeated and misspelled fields. Files that were empty, cut short, doubled, swapped, linked or piped, and a full disk for the output.
- The library from another project, changing only the bonus or `buy`.
- 200,000 records with a bonus took 0.4 s, and a lot of a trillion lapsed licenses took no time. Long histories are slow, as README.md says: 7 s for a chain of 50,000 lots that all stay live, and 24 s for 20,000 upgrades from a lot with 20,000 contracts.

### For the owner to decide
Each of these follows README.md and NOTES.md, but could cost someone money. All are on the example's terms, and convert on 2027-04-01. Unless it says otherwise, licenses are Enterprise, and there's one Advanced installation of 8 cores.

1. **The bonus stops at a contract's price, which the ticket doesn't ask for.** This is the open question in NOTES.md. With a bonus of 10, support from 2027-03-01 through 2030-02-28 that cost 18,000 is credited 18,000.00, and so it is if the customer converts a month later. Converting sooner gains them nothing.
2. **That limit is for the whole contract, so one license's bonus depends on the others.**
   - It can differ with `--buy`, though the ticket and README.md say that it's the same. P is two Standard licenses, bought on 2027-03-01, with support from then through 2028-02-29 that cost 1,800. U upgrades one to Enterprise on 2027-03-15. The installations are 2 Team cores and 12 Advanced, and the bonus is 25. P is credited 1,029.71. With `--buy`, U is surrendered too, P's credit for the same days falls to 976.23, and U's 823.77 gets no bonus.
   - It differs with how the support was written up. Two licenses are bought on 2027-04-01, each with a year's support at 6,000, and the bonus is 10. On one contract, the surrendered license is credited 6,600.00. As two lots with a contract each, it's credited 6,000.00.
3. **Without `--buy`, a ten-year lapse is chosen over a one-day lapse.** Drop `max_lapse_days`, and add Business, with support at 3,000 and 6 Advanced cores. The customer needs 4 cores, and has an Enterprise license from 2017-04-01 that never had support, and a Business license supported through 2027-03-30. 63,740.00 is due. With `--buy`, which buys nothing here, it's 3,748.20.
4. **`--buy` can cost more even where there's no gap.**
   - Credits aren't weighed. One license had support through 2026-12-31, and has prepaid 6,000 for the year from 2027-04-01. 2,959.45 is due. With `--buy` it's kept, all 8 cores are bought, and 8,800.00 is due.
   - Licenses aren't weighed together. Sixteen, each with support at 100 and worth half an Advanced core, have lapsed for one day. 7,484.37 is due. With `--buy` none is traded, and 8,800.00 is due.

Earlier tickets and NOTES.md settle these, so they're listed only for what they cost:

5. A contract for 2030 that gives no `signed` is credited its whole 6,000.00. With `signed` as its first day, which is what leaving it out means, it's refused.
6. One day's support for 2027-03-31, at 16.44, clears a lapse since 2017-04-01, and `max_lapse_days` with it.
7. Without `max_lapse_days`, a Standard license from 2017-04-01 that never had support, and was upgraded on 2027-03-31, is charged 60,000.00 at Enterprise's price. Ten years at Standard's are 9,000.

## 2027-01-08, at 16cb6ac

**No bug was found.** This review looked where the one above didn't.

### What was tried
- 3,000 random customers, with and without `--buy` and bonuses. Each printed row agreed with the JSON. Reordering products, or contracts that begin on different days, changed nothing. Two customers of different editions, joined into one, got the sum of their totals.
- A conversion on each day of 2027, 2028, 2099 and 2100, for a month, and for one and four years give or take a day. The prices and the shortest renewal agreed with a separate model.
- 10,000 inputs with several huge quantities, ratios, prices or terms at once. Each was quoted or refused as too large, and none panicked.
- Each kind of field in the example left out, null, empty or of another type. Odd dates, numbers in quotes, a byte-order mark, UTF-16, Latin-1, deep nesting, and wide, right-to-left and look-alike names. Odd and repeated options, and a quote given back as input.
- Large inputs of other shapes: 50,000 editions, an installation that draws on 32,000 lots, 100,000 copies of one contract, and a chain and a cycle of 200,000 upgrades. Each took about 0.2 s or less. 20,000 upgrades and 20,000 contracts on one lot's single day took 3 s.
- From another project, reusing a `Catalog`, and writing terms and a quote as JSON and reading them back.

### For the owner to decide
These are in addition to the cases above, and have the same terms, date and defaults. Licenses were bought on 2017-04-01.

1. **A spare license is billed for support that the customer may have meant to drop, so converting a day later can be far cheaper.** Ten licenses had support through 2027-03-31, and one is needed. The other nine are billed 54,000.00, and 61,480.00 is due. Converting on 2027-04-02, 7,496.39 is due. The records can't say that support isn't wanted.
2. **A kept license's support is counted by the day, whichever product it was bought for.**
   - A Workgroup license has support for 2027 through 2029 that cost 750, and is upgraded to Enterprise on 2027-03-01. With no installations, it pays nothing more for the term's support, which lists at 6,000, and gets 437.95 back.
   - An "upgrade" may go down. A license has prepaid 6,000 for the term, signed on 2027-02-01. It's upgraded to Workgroup on 2027-03-01, with a contract for the same days at 250. The whole 6,000.00 is credited.
3. **With a bonus, the order of the purchases can matter a lot.** P is one license with support through 2027-03-31. Q is one with support from 2026-04-01 through 2029-03-31 that cost 18,000. With a bonus of 10, 1,485.48 is due if P is listed first, and 273.99 if Q is. With no bonus, they differ by 10.95. The ticket does say that the bonus plays no part in the choice.
4. **Only the command refuses an unknown field,** which README.md doesn't say. A caller of the library may read a `Customer` with `json.decode`, and not `json.decode_strict`. If `upgrades` is misspelled as `upgrade`, a consumed license is then traded in with no warning, and the example's amount due goes from 21,264.18 to 3,395.54. It isn't counted as a bug, since the library is given records, and the caller chooses how to read them.

Earlier tickets and NOTES.md settle these, so they're listed only for what they cost:

5. A customer has one paid-up license, a 12-core installation listed first, and a 1-core one. The license is surrendered for the small one, and the most important is a gap with no license left to run on.
6. Two contracts each paid 6,000 for one license from 2026-02-01 through 2027-01-31. Nothing is credited for the year that was paid twice, and 969.86 is charged for the lapse since.
7. A kept license's only contract is for May 2028, at 500. It gets that back, and is billed 6,000.00 for the term.
