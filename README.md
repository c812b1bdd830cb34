# Parcel consolidation orders
`consolidate` groups customers' waiting parcels into island-bound boxes, has the warehouse repack
them, and buys their labels. If a parcel is missing, a box is overweight or a parcel is marked for
sea freight late, it voids any label, regroups and reports the revised charges.

## Try it
`stet build` writes the program to tmp/main. This runs it against a pretend warehouse and carrier,
where one parcel is missing and another is heavier than listed:

    python3 demo/servers.py 8700 & sleep 1
    export WAREHOUSE_URL=http://127.0.0.1:8700 WAREHOUSE_TOKEN=demo
    export CARRIER_URL=http://127.0.0.1:8700 CARRIER_TOKEN=demo
    tmp/main --tariff demo/tariff.json plan
    tmp/main --tariff demo/tariff.json ship --poll 1s
    tmp/main status bob
    kill $!; rm -r data

The last report is this, with other ids:

    Order 2 for bob, to Nevis: $164.50, revised from $138.50
      B-4bec9a02ab03d28d by air: P4, P5
        no charge; unpacked, because it was overweight at 31.4 kg
      B-216263fc92a10474 by air: P4
        $84.50 for 17 kg; ready to leave with label T3 (cost $46.00)
      B-a74733cdde2124a8 by air: P5
        $80.00 for 16 kg; ready to leave with label T4 (cost $43.50)

## Use it
- `plan` shows the boxes that are due, and changes nothing.
- `ship` orders them, and asks the warehouse every `--poll` (15s) until all are labeled or `--wait`
  (30m) is up. Run it regularly, since each run also looks for changes in the boxes that haven't
  left. It can be killed at any point, and the next run carries on. If a server asks it to wait, it
  does, and carries on with the other. New work and the boxes that haven't left then take turns.
- `status [OWNER]` shows the orders and their charges, without calling a server.

The warehouse's list of parcels may take five minutes to arrive, and any other reply ten seconds. A
server that's silent for ten seconds is given up on, after three tries.

These act on a customer's word. They need no server or tariff, and don't wait for a running `ship`,
which heeds them from its next round. `plan` heeds them too.
- `hold OWNER DATE` starts no new order for her before that day, such as 2027-02-01, begins in UTC.
  Her existing orders carry on. A day that has begun just ends her hold or rush.
- `rush OWNER` ends her hold, and makes the parcels that have come for her so far due.
- `stop PARCEL` keeps it out of every box. If its box hasn't left, that's canceled, and then its
  label is voided and the other parcels are regrouped.
- `resume PARCEL` ends the stop. If that took it out of an order, it goes in a new one when it's due.
- `via OWNER WAY` sends her parcels by `air`, by `sea` or, with `any`, by air if they can fly, which
  is the default. One that's marked for sea freight always sails, and one that's too heavy for her
  way waits for a person. A box that's already ordered carries on as it is.
- `requests` lists the holds, the stops and the choices of air or sea.

`--tariff` (tariff.json) has the prices and limits, as in [demo/tariff.json](demo/tariff.json). A box
costs `per_box`, plus `per_kg` for each started kilogram of its weight or of its volume over
`cm3_per_kg`, whichever is greater. An order keeps the prices that it was quoted under. `--data`
(data) is the folder for the requests and the ledger, which is the only record of the boxes, labels
and quotes, so keep it. [API.md](API.md) says what the two servers have to do, and
[NOTES.md](NOTES.md) has the smaller rules.

If a parcel turns out far heavier than listed, the others from its box keep their share of that
weight until they've been weighed alone. This can cost extra boxes, each at `per_box`.

| Exit code | Meaning |
|-|-|
| 0 | Everything that's due is labeled, or is reported as being in no box. Or a request is recorded. |
| 1 | A person is needed: `ship` was refused by a server, a box left unlabeled or before its label could be voided, a box keeps changing, or a parcel is listed wrongly, is too heavy, came back, keeps being unpacked or was stopped too late. Or there was nothing to `resume`. |
| 2 | An option, a name, a date, a way, a setting, the tariff, the ledger or the file of requests is wrong. |
| 3 | It's unfinished, so run it again. |

## What's proved
The proofs are about what the servers report and what they're sent. Real servers have to keep the
promises in bold in API.md.

They don't show that a parcel's planned weight is right. It's the listed weight at first, which is
only tested, and after an overweight box it's a guess. That an unmarked parcel is never treated as marked for sea freight is only tested too.

**Parcels**
- The ledger never has a parcel in two boxes that haven't been unpacked. A box only counts as
  unpacked once the warehouse has confirmed it.
- A planned box's parcels all have its owner and island on the shelf, and it's within its weight
  limit by the planned weights. The warehouse is asked for just its parcels.
- If the shelf later shows one of them with another owner or island, the box gets no label, or gives
  up the one it has. The shelf stops listing a parcel once the warehouse has its box's order, so a
  change after that isn't noticed.
- An entry on the shelf that reads as a parcel, and is the only one with its id, is kept whatever the
  others hold. Every other entry is noted as bad, and `ship` plans without it. Reading an entry,
  including a bad one's id, mark and address, is only tested.
- Each time that `ship` reads the shelf, every parcel that's kept and is due gets a box, is on record
  in one that hasn't left, or is held for a person. It's due once it has waited `hold_days` or been
  rushed, unless it's stopped or on hold, or was found missing in the past day.
- A parcel is only held for a person if its planned weight is too much, it came back after it left,
  or its count of failed boxes has reached ten. Keeping that count is only tested.
- The weight that a parcel is too heavy by is never a guess: it's the listed one, or the one on record
  from a box of it alone. Making that record from the warehouse's report is only tested.
- `ship` doesn't exit with 0 while a parcel is held for a person or an entry is bad, or if its last
  try to read the shelf failed. Printing the reasons is only tested.
- Regrouping ends: a parcel gets only so many boxes in a row before it has to wait a day.

**Requests**
- Each round goes by the requests that it read at its start. It plans no box with a stopped parcel in
  it, and neither buys nor attaches a label for a box that holds one.
- Once a round has seen a stop, a box whose label may have been attached is to be canceled. Its label
  is only voided once the warehouse has confirmed that, or has shown that the box has changed, or a
  parcel in it mustn't fly. Its parcels aren't freed until the void has succeeded. If it's found to have
  left first, it keeps its label, and `ship` doesn't exit with 0 while the parcel is stopped.
- A parcel that's on record as stopped in an order doesn't go back into that order when it's resumed.
  Making that record is only tested.
- No new order is planned for a customer who's on hold.
- No air box is planned for a customer who has chosen sea, whether it's new or regrouped. One that was
  planned before she chose may still fly. A sea box that's planned for a customer who has chosen air
  holds only marked parcels.
- A parcel is only held as too heavy for one way if its owner chose that way, and by its planned
  weight it's too heavy for that and not for the other.
- A request changes just one thing: its customer's hold or rush, her choice of way, or its parcel's
  stop. It's only confirmed once the call to save it has succeeded. That a command makes the right
  request, and that the file then keeps it along with the others, is only tested.

**Sea freight**
- No parcel that the shelf shows as marked is planned into an air box.
- A mark that's seen on a boxed parcel, on the shelf or in any box, is recorded and never dropped.
- Once a parcel's mark is recorded, no air label is bought for it or put on its box, and one that it
  already has is given up.

**Labels**
- A label is only bought for a box that, as the warehouse reported it, holds exactly its parcels,
  isn't overweight, and has no marked parcel if it's to fly. Such a box is cleared for a label,
  unless a parcel was readdressed or stopped, or is to fly and was marked earlier. One that's short,
  canceled or packed in any other way is to be unpacked.
- A box has at most one label on record, and that's the only one that's bought for it, after the
  record has been saved. No step drops or replaces it, or frees the box's parcels, until the call to void it
  has succeeded.
- The request to buy it has that label's reference and measurements, and the plan's service, owner
  and island. The request to void it has the same reference. The warehouse is given its tracking
  number and the revision that it was bought for.
- Before `ship` sets out to buy a label, it counts it against the box. A run never forgets one, or
  counts more than three for a box. That it doesn't give up sooner, and says why, is only tested.
- A box only becomes ready once the call to attach its label has succeeded, and not with a 202.
- No box buys a reference again once it has begun to void it, and no two boxes share a reference. The
  request is only repeated to learn the tracking number of a label that the carrier says is used.
- Each round checks the labeled boxes whose turn it is, and then voids. If a check shows a higher
  revision, a missing parcel, a cancellation or a marked parcel in an air box, the label is to be
  voided. `ship` doesn't exit with 0 until it has been, or the box has left and is closed. A box whose
  call has failed waits for a later round or run.
- A box that a check shows to have left is on record as that, whatever it was waiting for.
- A label that's given up stays valid until the carrier has voided it. Until then, only the
  warehouse can stop its box from leaving.

**Busy servers**
- Each round goes through its other work before it checks the boxes that are waiting to leave.
- No try of a call is passed on while its server is on record as having asked for a wait. Reading a
  `Retry-After`, and that all of `ship`'s calls pass that check, are only tested.

**Charges**
- A new order's boxes are planned at today's rate for their way of traveling, and the order keeps
  today's prices. Those never change, and every box in the order has them. A regrouped box has today's
  limits. Finding the prices of an order from before they were kept is only tested.
- Given its weight and volume, a box is billed for the fewest whole kilograms that cover both. A box
  that was unpacked has no charge.
- Each box is in one order. An order's total is the sum of its boxes' charges, as measured for those
  that have a label and as estimated for the rest. Its quote is the sum of its first boxes' estimates.
- Putting each box in the right order is only tested. That includes keeping an unpacked box's parcels
  in their own order, and so at the prices that they were quoted.

## What's checked as it runs
Some of those proofs rest on two checks, which stop the program if they fail: that a new box's
parcels aren't already boxed, and that an update doesn't refill a box, forget a new address or a
stop, or go back to an earlier label. When the ledger is read, it's checked against the rules on
parcels, marks, stops, references and prices.

## What's only tested
- That every box in a batch gets its call and has the answer recorded, and that the next run reads
  what the last one saved. The tests use fake servers, which check that no parcel has two valid
  labels and that no marked parcel flies, with kills, power cuts, disk faults, lost and late replies,
  and several runs at once. A run that's killed before it saves a mark relies on hearing of it again.
- That no confirmed request is lost, with kills, power cuts, disk faults and many commands at once,
  and that `stop` is refused for a parcel that has left.
- That a choice changes nobody else's boxes and costs no ordered box its label, and that with no
  choice a parcel flies if it can.
- That a box which has left is closed with the right label and charge, and that one run reports it if
  it left unlabeled or before its void.
- That unanswered boxes don't hold up the others. That new work and each waiting box get their turns
  at a busy server, and that a run doesn't exit with 0 until it has checked each of those boxes.
- The time limits on the shelf. The full five minutes are tried by slow/slow_line.py, which is run by
  hand.
- That the addresses and field names are those in API.md, and reading the servers' answers.
- That no parcel goes early, which parcels share a box, how an overweight box's weight is shared,
  and that an order has only one customer's boxes.
- The reports, and that `ship` says how each order ended, even if a run is killed or can't print.
- The built program ships 10,000 parcels over real sockets, and is killed partway.
