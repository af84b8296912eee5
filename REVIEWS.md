# Reviews

## 2027-01-08, at 3b1b9b9

**No bug was found.**

### What was tried
- 20,000 random histories through the built command, against a separate model that goes by license and by day, in exact fractions. They had ties, same-day upgrades and contracts, overlaps, leap days, parts of cores, `--buy`, `--renew` and bonuses, which reached a contract's price in about 4,000. The licenses chosen, shares, gaps, priced lines and amounts due all agreed.
- Bonuses at and past each limit and in odd notation, amounts near 64 bits, the years 0 and 9999, and names with control characters.
- Repeated and misspelled fields. Files that were empty, cut short, doubled, swapped, linked or piped, and a full disk for the output.
- The library from another project, changing only the bonus or `buy`.
- 200,000 records with a bonus took 0.4 s, and a lot of a trillion lapsed licenses took no time. Long histories are slow, as README.md says: 7 s for a chain of 50,000 lots that all stay live, and 24 s for 20,000 upgrades from a lot with 20,000 contracts.

### For the owner to decide
Each of these follows README.md and NOTES.md, but could cost someone money. All are on the example's terms, and convert on 2027-04-01. Unless it says otherwise, licenses are Enterprise, and there's one Advanced installation of 8 cores.

1. **The bonus stops at a contract's price, which the ticket doesn't ask for.** This is the open question in NOTES.md. With a bonus of 10, support from 2027-03-01 through 2030-02-28 that cost 18,000 is credited 18,000.00, and so it is if the customer converts a month later. Converting sooner gains them nothing.
2. **That limit is for the whole contract, so one license's bonus depends on the others.**
   - It can differ with `--buy`, though the ticket and README.md say that it's the same. P is two Standard licenses, bought on 2027-03-01, with support from then through 2028-02-29 that cost 1,800. U upgrades one to Enterprise on 2027-03-15. The installations are 2 Team cores and 12 Advanced, and the bonus is 25. P is credited 1,029.71. With `--buy`, U is surrendered too, P's credit for the same days falls to 976.23, and U's 823.77 gets no bonus.
   - It differs with how the support was written up. Two licenses are bought on 2027-04-01, each with a year's support at 6,000, and the bonus is 10. On one contract, the surrendered license is credited 6,600.00. As two lots with a contract each, it's credited 6,000.00.
3. **Without `--buy`, a ten-year lapse is chosen over a one-day lapse.** Drop `max_lapse_days`, and add Business, with support at 3,000 and 6 Advanced cores. The customer needs 4 cores, and has an Enterprise license from 2017-04-01 that never had support, and a Business license supported through 2027-03-30. 63,740.00 is due. With `--buy`, which buys nothing here, it's 3,748.20.
4. **`--buy` can cost more even where there's no gap.**
   - Credits aren't weighed. One license had support through 2026-12-31, and has prepaid 6,000 for the year from 2027-04-01. 2,959.45 is due. With `--buy` it's kept, all 8 cores are bought, and 8,800.00 is due.
   - Licenses aren't weighed together. Sixteen, each with support at 100 and worth half an Advanced core, have lapsed for one day. 7,484.37 is due. With `--buy` none is traded, and 8,800.00 is due.

Earlier tickets and NOTES.md settle these, so they're listed only for what they cost:

5. A contract for 2030 that gives no `signed` is credited its whole 6,000.00. With `signed` as its first day, which is what leaving it out means, it's refused.
6. One day's support for 2027-03-31, at 16.44, clears a lapse since 2017-04-01, and `max_lapse_days` with it.
7. Without `max_lapse_days`, a Standard license from 2017-04-01 that never had support, and was upgraded on 2027-03-31, is charged 60,000.00 at Enterprise's price. Ten years at Standard's are 9,000.
