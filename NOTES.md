# Notes

## Open questions
- SPEC.md gives no API for the warehouse or the carrier, so this program defines both. Do the real
  ones match? Rules 2 to 4 rest on the carrier selling one label for each reference, and on the
  warehouse holding a box that has changed since it was labeled.
- SPEC.md doesn't say what "waiting time" does. Here a customer's parcels wait for company until the
  oldest has waited the tariff's `hold_days`, and then all that can travel with it go.
- SPEC.md doesn't say what becomes of a parcel that's overweight by itself. Here one that's too
  heavy to fly goes by sea without its owner being asked, and one that's too heavy for the sea waits
  for a person.

## Rules that must always hold
1. Every parcel belongs to at most one box, and never to another customer's.
2. A box has at most one paid, valid label, whatever crashes and whichever replies are lost.
3. A label is voided before its replacement is bought.
4. A parcel marked for sea freight never flies.
5. A box is charged by the greater of its weight and its size-based weight, and nobody pays for a
   box that was unpacked.
6. No label is bought for a box that's overweight, or that doesn't hold exactly its parcels.
7. No parcel is forgotten: one that's due is boxed, or the shop is told why not.
