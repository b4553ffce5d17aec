# Notes

## Open questions
SPEC.md is a brief, and lien law differs from place to place. These are the answers for now.

- **How do we know that two parties claim the same work?** By who hired whom. Each piece of work is
  entered once, under whoever did it, and every contractor above them can claim it too.
- **Which work does a payment pay for?** The payee's oldest unpaid work. A payment can't name an
  invoice. If it was meant for newer work, the claims can overlap more or less than is shown.
- **Does a payment shrink a right without a waiver?** Yes, once it clears. The waiver is still listed
  as one to collect, but the final payment doesn't wait for it.
- **Can a waiver cover work done after it was signed?** No, even if its stated date is later. Many
  places don't honor a waiver in advance, and this errs toward showing more exposure.
- **What about a lien that has already been filed?** It's outside the brief, which asks who could
  still file. So a final payment is only called safe provided that no lien is on record.

## Rules that must always hold
1. A conditional waiver takes effect only once its payment clears.
2. A waiver never covers work after its stated date.
3. Work claimed by both a supplier and the contractor above it counts once in my total exposure.
4. Paying my contractor, or getting its waiver, never hides a supplier who is still unpaid.
5. Nobody is shown as too late to file while they still have time.
6. I'm never told that the final payment is safe while someone listed under my contractor could
   still file.
7. Everyone who could still file is on my list of waivers.
