# Notes

## Rules that must always hold
1. Every parcel belongs to at most one box, and never to another customer's.
2. A box has at most one paid, valid label, whatever crashes and whichever replies are lost.
3. A label is voided before its replacement is bought.
4. A parcel marked for sea freight never flies.
5. A box is charged by the greater of its weight and its size-based weight, and nobody pays for a
   box that was unpacked.
6. No label is bought for a box that's overweight, or that doesn't hold exactly its parcels.
7. No parcel is forgotten: one that's due is boxed, or the shop is told why not.
8. Regrouping ends, whatever the warehouse answers.
9. One parcel's bad entry never holds up another parcel, and is never boxed or passed over in
   silence.
10. Once a new order is quoted, no change of prices changes its total.
11. No run buys more than three labels for one box.
12. From the first round after a parcel is stopped until it's resumed, it goes in no new box, and no
    label is bought for or attached to a box that holds it.
13. A request that has been confirmed is never lost, whatever else is running or is killed.
14. From the first round after a customer chooses sea until she chooses again, no air box is planned
    for her.
15. A choice of air or sea changes nobody else's boxes, and costs no ordered box its label.
16. No parcel is judged too heavy on a guess.
17. No label is voided for a stop while its box can still leave with it.
18. Boxes that are waiting to leave never shut out a new one.

## Other rules
These add to SPEC.md and README.md, and use README.md's terms.

### The shelf
- An entry that breaks API.md, or whose id is listed more than once, is reported and otherwise left
  out: it makes no parcel due, and isn't counted as "not due". An id gets one line, which names the
  first field at fault unless the id is repeated.
- An entry with no usable id goes by its place in the list, from 1. `ship` reports the list that it
  read last, so the number is lower than in `plan` if parcels above it have been boxed since.
- If a bad entry has a usable id and its parcel is in a box, `"sea_only": true` in it counts, and so
  does an owner or an island that can be read. Nothing else in it affects the box.
- A reply that isn't JSON, or has no list of parcels, means no new boxes, and exit code 3.
- A parcel that's listed again after its box left isn't shipped again. Every run reports it, until
  the warehouse takes it off the shelf or lists it under a new id.
- `plan` doesn't ask about boxes. It names a listed parcel that's on record in a box, and leaves it
  to `ship`. It doesn't name one whose box's order is unconfirmed, though `status` shows that box.

### Grouping
- A customer's parcels wait for company until the oldest is due, and then all that can travel with
  it go.
- Parcels share a box if they have the same owner, island and way of traveling. They're placed
  heaviest first, each in the first box with room, which doesn't always give the fewest boxes.
- `carton_cm3` only limits which parcels are combined. A larger parcel goes alone, and no box is
  refused for its measured size.

### Air or sea
- A parcel goes the way that its owner has chosen when its box is planned or regrouped. With no
  choice, one that can't fly sails. A marked one sails even if she chose air. She isn't asked about
  either.
- A choice lasts until her next `via`. It neither ends a hold or a rush, nor is ended by one.
- A parcel that's too heavy for her way, or for both, waits for a person. Its line names her way if
  the other could take it, which is never so for a marked parcel.
- A sea mark that was seen on a boxed parcel stays for good, even if the shelf or a box later shows
  it without one. That includes a parcel that was seen in the wrong box. If its own box has an air
  label on, that's voided as soon as the warehouse says that the box hasn't left. A mark that was
  only seen on an unboxed parcel may be taken back, and the parcel can then fly.

### Regrouping
- A box that differs from its plan is unpacked, and its parcels are regrouped at once, within their
  order. The order's other boxes are left as they are, and newer parcels don't join it.
- If the shelf shows a boxed parcel with another owner or island, its box gets no label, or loses the
  one it has, and is unpacked once it's been packed. A parcel that comes back from a box with another
  owner or island goes in a new order.
- A missing parcel that's listed again goes in a new order, no sooner than a day after it was missed,
  even if it's readdressed.
- An unpacked box is a setback for each of its parcels, even if a stop caused it, unless it had fewer
  parcels than that parcel's previous box. After ten, the parcel is set aside and each run reports it.
  A day later it goes in a new order, and its count starts again, as it does for a missing parcel.

### Weights
- A parcel is planned by its listed weight, until a box that held just the right parcels is overweight.
  So one that's listed light, and was labeled heavy, is quoted by its listed weight again.
- If that box held several parcels, its excess is shared in proportion among those that haven't been
  weighed alone, or among them all if they all have. A share is only a guess, and never decides a
  parcel's way. If it's over that way's limit, the parcel is tried alone, and is estimated as a full
  box. A weight that an earlier release carried over from one box to the next is a guess too.
- A parcel is weighed alone when a box of just that parcel is measured. That weight, less the box's
  `carton_grams` and at least a gram, replaces any guess, in a new order too. It only replaces a listed
  weight after an overweight box.
- A new weight on the shelf replaces both a guess and a measured weight.

### Prices
- One tariff covers every island. The customer pays its price for the box as it was measured, and the
  label's cost is the shop's.
- A box keeps the prices and limits that it was ordered under. An order keeps its `per_box`, `per_kg`
  and `cm3_per_kg` for both air and sea, whether they rise or fall. A regrouped box takes those, with
  today's `max_grams`, `carton_grams` and `carton_cm3`. A parcel in a new order pays today's prices.
- In an order from before prices were kept, a regrouped box takes those of the order's first box that
  travels the same way, or today's if there's none.

### Labels
- Any new revision of a labeled box voids its label, even if the price stays the same. The warehouse
  doesn't say whether a label is on, so a ready box that has lost its label only gets another with a
  new revision.
- A box that needs a fourth label waits for the next run, and this one says that it keeps changing.
  A label counts once a run sets out to buy it, even if no reply comes or an earlier run began it.

### Boxes that have left
- A box that has left is closed, whatever it was waiting for. If the carrier refuses to void a label
  that was given up, the box left with it, and is charged as measured. With no valid label, it keeps
  its estimate. One run reports either, and exits with 1. After a kill, the next may too.
- Until the carrier answers that void, the box is shown as having left, but runs are unfinished and
  go on asking.
- If the ledger lacks the tracking number of a label that the carrier says is used, the purchase is
  repeated to learn it, which costs nothing. Failing that, the label goes by its reference.

### Holds and rushes
- A hold or a rush replaces its owner's earlier one. Under a hold, her orders are still regrouped.
- A parcel that waits for a new order under a hold is reported as on hold, due or not, unless it's
  reported for another reason. Neither it nor a stopped one changes the exit code or is "not due".
- After a rush, her parcels that were received no later than the request count as having waited
  `hold_days`, and so take later ones along. One that's kept back for another reason still waits.

### Stops
- A stop that no round saw changes nothing. Once a round has seen it, the parcel is out of its order,
  even if it was between boxes or is resumed before the unpacking.
- A stopped parcel on the shelf makes no other due. It's reported as stopped, and not as too heavy or
  set aside. If it came back, or is on record in a box, that's reported as well. A bad entry is only
  reported as bad.
- If its box may have its label on, the box is canceled whether or not the carrier answers, and is
  charged for until the label is void. A sea mark voids an air label without waiting for the cancel.
- If the label can't be on, since it was never attached or the box has a new revision, it's voided at
  once, and the box is unpacked once it's been packed.
- `stop` is refused if the ledger shows that the parcel's box has left, even on a repeat. If `ship`
  finds that out later, even as it's canceling, the label and the charge stand. Every run then reports
  the parcel and exits with 1, until it's resumed.

### Rounds
- If the requests can't be read, even partway through a run, the command exits with 2.
- A round deals with stops first, then with new work, and then checks the boxes that are waiting to
  leave. `--wait` is checked between rounds, so a run always finishes the round that it's in.
- Boxes are taken eight at a time. The warehouse is first asked about those that it was asked about
  longest ago in this run, and otherwise the order is random. If none of the eight gets an answer, or
  all are turned away as busy, the rest wait for the next round.
- `ship` reports the orders that are open, and those that have closed since a run last printed its
  report. So after a kill, an order may be reported twice. The ledger keeps every order.

### Calls that fail
- A call for a box that a server refuses (a 4xx, other than 408 or 429) is left until the next run,
  or until one of its parcels is stopped. So is the box, except that it may still be canceled or have
  its label voided. Other failures are tried again at each poll. To give up on a box whose label is
  refused, have the warehouse cancel it.
- A box whose order hasn't been confirmed isn't a new box. The order is repeated as it was, whatever
  has been stopped or chosen since, and a box with a stopped parcel is then unpacked. If the order is
  always refused, every run exits with 1.
- A 202 to an order or a purchase counts as done. If the warehouse then has no such box, each run
  reports its 404 and exits with 1.
- After a 429 or 503 with a `Retry-After`, a run starts no call to that server until then. Meanwhile
  it heeds stops and calls the other server, so a label may be bought for a box that couldn't be
  checked again. The next run doesn't know of the wait.
- A run has a round as soon as such a wait ends. If it was the warehouse's, that round begins with
  stops, and then goes on from where the last was cut short. `ship` may exit with 0 once it has checked
  each waiting box, even if the warehouse has turned away a later check.
