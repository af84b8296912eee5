# Notes

## Open questions
SPEC.md is a short brief. These are the answers that the program gives until the owner says otherwise.

- **Does a customer have to trade in every license?** No. Only the licenses that installations need are surrendered. The rest stay perpetual, and if they still have support, it moves to the same renewal date.
- **May one license's cores be spread over several installations?** Yes. The cores of an edition form one pool.
- **May cores of one edition cover an installation of another?** No. Each old product converts to one edition.
- **Who goes without when there are too few cores?** Installations are served in the order that the customer lists them. One that doesn't fit is a gap and takes nothing, so a later, smaller one may still be covered.
- **Are old holes and overlaps in support put right?** No. A lapse that runs up to the conversion date is charged, and all that came before it counts as settled.
- **What if the credit is more than the charges?** The amount due is negative. Whether that's refunded or carried forward is left to the company.

## Rules that always hold
1. A license that an upgrade has consumed can't be traded in again.
2. Every installation is either covered in full, in whole cores, or listed as a gap.
3. Every covered core comes from a surrendered license, and nobody gives up a license that isn't needed.
4. Moving to one renewal date leaves no day of support unpaid, and none paid for twice.
5. A support contract is never credited for more than was paid for it.
