# Notes

## Open questions
- Should a parcel's weight in a box of its own replace its listed weight too, and not just a guess?
  It now does so only after an overweight box. So a parcel that's listed light, but was labeled heavy,
  is quoted by its listed weight again, and may be tried by a way that can't take it.

## Rules that must always hold
1. Every parcel belongs to at most one box, and never to another customer's.
2. A box has at most one paid, valid label, whatever crashes and whichever replies are lost.
3. A label is voided before its replacement is bought.
4. A parcel marked for sea freight never flies.
5. A box is charged by the greater of its weight and its size-based weight, and nobody pays for a
   box that was unpacked.
6. No label is bought for a box that's overweight, or that doesn't hold exactly its parcels.
7. No parcel is forgotten: one that's due is boxed, or the shop is told why not.
8. Regrouping ends, whatever the warehouse answers.
9. One parcel's bad entry never holds up another parcel, and is never boxed or passed over in
   silence.
10. Once a new order is quoted, no change of prices changes its total.
11. No run buys more than three labels for one box.
12. From the first round after a parcel is stopped until it's resumed, it goes in no new box, and no
    label is bought for or attached to a box that holds it.
13. A request that has been confirmed is never lost, whatever else is running or is killed.
14. From the first round after a customer chooses sea until she chooses again, no air box is planned
    for her.
15. A choice of air or sea changes nobody else's boxes, and costs no ordered box its label.
16. No parcel is held as too heavy on a guess.
17. No label is voided for a stop while its box can still leave with it.
18. Boxes that are waiting to leave never shut out a new one.

## Other rules
- A customer's parcels wait for company until the oldest has waited the tariff's `hold_days`, and
  then all that can travel with it go.
- Unless its owner has chosen a way, a parcel flies if it can, and otherwise sails without her being
  asked. One that can't go either way waits for a person.
- A parcel that's listed again after its box left isn't shipped again. Every run reports it, until
  the warehouse takes it off the shelf or lists it under a new id.
- Parcels share a box if they have the same owner, island and way of traveling. They're placed
  heaviest first, each in the first box with room, which doesn't always give the fewest boxes.
- `carton_cm3` only limits which parcels are combined. A larger parcel goes alone, and no box is
  refused for its measured size.
- One tariff covers every island. A box keeps the rate and limits that it was ordered under.
- An order keeps the `per_box`, `per_kg` and `cm3_per_kg` that it was quoted under, for air and for
  sea, whether they rise or fall. A regrouped box takes those, with today's `max_grams`,
  `carton_grams` and `carton_cm3`. A parcel that goes in a new order pays today's prices.
- In an order from before prices were kept, a regrouped box takes those of the order's first box that
  travels the same way, or today's if there's none.
- The customer pays the tariff's price for the box as it was measured. A label's cost is the shop's.
- A box that differs from its plan is unpacked, and its parcels are regrouped at once, within their
  order. The order's other boxes are left as they are, and newer parcels don't join it.
- An unpacked box is a setback for each of its parcels, unless it had fewer parcels than that
  parcel's previous box. After ten, the parcel is set aside and each run reports it. A day later it
  goes in a new order, and its count starts again, as it does for a missing parcel that's found.
- After an overweight box, its excess is shared in proportion among the parcels that haven't been
  weighed alone, or among them all if they all have. A share is only a guess, and never decides a
  parcel's way. If it's over that way's limit, the parcel is tried alone, and is estimated as a full box.
- Once a box of one parcel is measured, that weight less its `carton_grams` (and at least a gram)
  replaces any guess, in a new order too.
- A new weight on the shelf replaces a guess or a measured weight. So a parcel that's too heavy to
  ship is tried again once it's reweighed. A weight that an earlier release carried over from one box
  to the next counts as a guess.
- A sea mark that was seen on a boxed parcel stays for good, even if the shelf or a box later shows
  it without one. That includes a parcel that was seen in the wrong box. If its own box has an air
  label on, that's voided as soon as the warehouse says that the box hasn't left.
- The warehouse may take back a mark that was only seen on an unboxed parcel, which then flies.
- A missing parcel that's listed again goes in a new order, no sooner than a day after it was missed,
  even if it's readdressed. Any other that comes back with another owner or island goes in a new order
  without that delay.
- If the shelf shows a boxed parcel with another owner or island, its box gets no label, or loses
  the one it has, and is unpacked once it's been packed.
- `plan` doesn't ask about boxes. It names a listed parcel whose box it last knew as open, and leaves
  it to `ship`.
- Any new revision of a labeled box voids its label, even if the price stays the same.
- A box's report doesn't show its label. So one that's on record as ready, but has no label on it,
  only gets another if the warehouse raises its revision.
- A 202 to an order or a purchase counts as done. If the warehouse then has no such box, each run
  reports its 404 and exits with 1.
- A box that needs a fourth label waits for the next run, and this one says that it keeps changing.
  A label counts once a run sets out to buy it, even if no reply comes or an earlier run began it.
- A call for a box that a server refuses (a 4xx, other than 408 or 429) is left until the next run,
  or until one of its parcels is stopped. So is the box, except that it may still be canceled or have
  its label voided. Other failures are tried again in each round. To give up on a box whose label is
  refused, have the warehouse cancel it.
- A box can't be closed by hand. Every run exits with 1 for a box whose order is always refused.
- A box that has left is closed, whatever it was waiting for, and its parcels can't be stopped. If the
  carrier refuses to void a label that was given up, the box left with it, and is charged as measured.
  With no valid label, it keeps its estimate. One run reports either, and exits with 1. After a kill,
  the next may too.
- While the carrier doesn't answer that void, it isn't known which of those is true. So the box is
  shown as having left, but runs are unfinished and go on asking.
- If the ledger lacks the tracking number of a label that the carrier says is used, the purchase is
  repeated to learn it, which costs nothing. Failing that, the label goes by its reference.
- Boxes are taken eight at a time. The warehouse is first asked about those that it was asked about
  longest ago in this run, and otherwise the order is random. If none of the eight gets an answer, or
  all are turned away as busy, the rest wait for the next round.
- A round deals with stops first, then with new work, and then checks the boxes that are waiting to
  leave. If the warehouse asks for a wait, the next round begins with stops, and then goes on from
  where that one stopped.
- `ship` may exit with 0 once it has checked each waiting box, even if a busy warehouse has turned
  away a later check.
- After a 429 or 503 with a `Retry-After`, a run starts no call to that server until then, and has a
  round as soon as that time comes. Meanwhile it heeds stops and calls the other server, so a label may
  be bought for a box that couldn't be checked again. The next run doesn't know of the wait.
- An entry that breaks API.md, or whose id is listed more than once, is reported and otherwise left
  out: it makes no parcel due, and isn't counted as "not due". An id gets one line, which names the
  first field at fault unless the id is repeated.
- An entry with no usable id goes by its place in the list, from 1. `ship` reports the list that it
  read last, so the number is lower than in `plan` if parcels above it have been boxed since.
- If a bad entry has a usable id and its parcel is in a box, `"sea_only": true` in it counts, and so
  does an owner or an island that can be read. Nothing else in it affects the box.
- A reply that isn't JSON, or has no list of parcels, stops all new boxes, with exit code 3.
- `--wait` is checked between rounds, so a run always finishes the round that it's in.
- `ship` reports the orders that are open, and those that have closed since a run last printed its
  report. So after a kill, an order may be reported twice. The ledger keeps every order.

### Customers' requests
- Owners and parcels are matched exactly, and needn't be known yet. `ship` reads the requests at the
  start of each round. If they can't be read, even partway through a run, the command exits with 2.
- A hold keeps its owner from any new order until its day begins in UTC. Her existing orders carry
  on, regrouping included. It replaces her hold or rush, and one whose day has begun just clears them.
- A rush ends its owner's hold. Her parcels that were received no later than the request count as
  having waited `hold_days`, and so take later ones along as usual. It lifts nothing else.
- A stopped parcel goes in no box, and makes no other due. If its box may have its label on, that's
  canceled, whether or not the carrier answers. The label is voided once that's confirmed, and then
  the others are regrouped. Until then the box is charged for.
- A stopped box that can't have its label on, since that was never attached or the box has a new
  revision, has any label voided at once, and is unpacked once it's been packed.
- A sea mark voids an air label without waiting for a stopped box to be canceled.
- A box whose order hasn't been confirmed isn't a new box. The order is repeated as it was, whatever
  has been stopped or chosen since, and a box with a stopped parcel is then unpacked.
- A stop that no round saw changes nothing. Once a round has seen it, the parcel is out of its order,
  even if it was between boxes or is resumed before the unpacking. It then waits for a new order, at
  today's prices. The unpacked box counts toward its parcels' setbacks like any other.
- `stop` is refused if the ledger shows that the parcel's box has left, even on a repeat. If `ship`
  finds that out later, even as it's canceling, the label and the charge stand. Every run then reports
  the parcel and exits with 1, until it's resumed.
- A stopped parcel on the shelf is reported as stopped, and not as too heavy or set aside. If it came
  back, or is on record in a box, that's reported as well. A bad entry is only reported as bad.
- A parcel that waits for a new order under a hold is reported as on hold, due or not, unless it's
  reported for another reason. Neither it nor a stopped one changes the exit code or is "not due".
- A choice of air or sea lasts until its owner's next `via`. It neither ends a hold or a rush, nor
  is ended by one. All her parcels go that way, at its prices and within its limits, except that a
  marked one always sails, without her being asked, even if she chose air.
- A parcel that's too heavy for her way waits for a person, like any that's too heavy. Its line names
  the way if the other could take it. That's never so for a marked parcel.
- A box that's already ordered carries on as it is. If it's unpacked, its parcels are regrouped by
  her present choice, at their order's prices.
