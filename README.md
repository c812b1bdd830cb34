# Parcel consolidation orders
`consolidate` is for a Caribbean forwarding shop, which receives its customers' parcels at a mainland
warehouse and combines them to save freight. It groups the waiting parcels into island-bound boxes,
has the warehouse repack them, and buys their labels from a carrier. If a parcel is missing, a box is
overweight or a parcel is marked for sea freight late, it voids any label, regroups the parcels and
reports the revised charges.

## Try it
These commands build the program and run it against a pretend warehouse and carrier, where P2 is
missing and P5 is heavier than listed.

    stet build
    python3 demo/servers.py 8700 & sleep 1
    export WAREHOUSE_URL=http://127.0.0.1:8700 WAREHOUSE_TOKEN=demo
    export CARRIER_URL=http://127.0.0.1:8700 CARRIER_TOKEN=demo
    tmp/main --tariff demo/tariff.json --data tmp/demo ship --poll 1s
    kill $!; rm -r tmp/demo

`ship` prints this report. Only the boxes' ids differ from run to run.

    Order 1 for ann, to Grenada: $42.50, revised from $65.00
      B-cc0e579790c86692 by air: P2, P1
        no charge; unpacked, because P2 was missing
      B-f293e9e65ff7859e by sea: P3
        $21.00 for 5 kg; ready to leave with label T-P3-1 (cost $7.20)
      B-e68c43b9f79e67d6 by air: P1
        $21.50 for 3 kg; ready to leave with label T-P1-1 (cost $11.00)
      In no box, and not charged for: P2

    Order 2 for bob, to Nevis: $164.50, revised from $138.50
      B-c939e2604ac7c046 by air: P4, P5
        no charge; unpacked, because it was overweight at 31.4 kg
      B-99107bdb2e5dc04b by air: P4
        $84.50 for 17 kg; ready to leave with label T-P4-1 (cost $46.00)
      B-3ceb0009e0ba1a6d by air: P5
        $80.00 for 16 kg; ready to leave with label T-P5-1 (cost $43.50)

## Terms
- The **shelf** is the warehouse's list of the parcels that are in no box.
- A parcel is **due** once it has waited the tariff's `hold_days`. A **marked** one must go by sea.
- An **order** is the boxes that were quoted to a customer together, and any that replace them.
- A **revision** is a number that the warehouse raises whenever a packed box changes. A label is only
  good for the revision that it was bought for.
- A **run** is one use of `ship`, and works in **rounds**. Each round reads the customers' requests,
  and makes the calls that the boxes need next.
- The **ledger** is the program's record of the boxes, labels and quotes.

## Use it
Set the four variables above to your servers' addresses and tokens. [API.md](API.md) says what those
servers have to do.
- `plan` shows the boxes that are due, and changes nothing.
- `ship` orders them, and has a round every `--poll` (15s) until all are labeled or `--wait` (30m) is
  up. Run it regularly, since each run also looks for changes in the boxes that haven't left. It can
  be killed at any point, and the next run carries on.
- `status [OWNER]` shows the orders and their charges, without calling a server.

The other commands are for customers' requests. They need no server or tariff, and don't wait for a
running `ship`, which heeds them from its next round. `plan` heeds them too.
- `hold OWNER DATE` starts no new order for her before that day, such as 2027-02-01, begins in UTC.
  Her existing orders carry on. A day that has begun just ends her hold or rush.
- `rush OWNER` ends her hold, and makes the parcels that have come for her so far due.
- `stop PARCEL` keeps it out of every box. If its box hasn't left, that's canceled, and then its
  label is voided and the other parcels are regrouped.
- `resume PARCEL` ends the stop. If that took it out of an order, it goes in a new one when it's due.
- `via OWNER WAY` sends her parcels by `air`, by `sea` or, with `any`, by air if they can fly, which
  is the default. A marked parcel always sails, and a box that's already ordered carries on as it is.
- `requests` lists the holds, the stops and the choices of air or sea.

`--tariff` (tariff.json) has the prices and limits, as in [demo/tariff.json](demo/tariff.json). A box
costs `per_box`, plus `per_kg` for each started kilogram of its weight or of its volume over
`cm3_per_kg`, whichever is greater. An order keeps the prices that it was quoted under. `--data`
(data) is the folder for the requests and the ledger. There's no other record of them, so keep it.
[NOTES.md](NOTES.md) has the smaller rules.

| Exit code | Meaning |
|-|-|
| 0 | Everything that's due is labeled or is reported as being in no box, or a request was recorded. |
| 1 | A person is needed, and the output says why. A server refused a call, a box left when it shouldn't have or keeps changing, or a parcel is listed wrongly, is too heavy, came back, keeps being unpacked or was stopped too late. `resume` also exits with 1 if the parcel isn't stopped. |
| 2 | An option, a name, a date, a way, a setting, the tariff, the ledger or the file of requests is wrong. |
| 3 | The work is unfinished, so run the command again. |

## Limits
- Planning time grows with the square of the number of parcels that are due. 100,000 take seconds.
- The shelf may take five minutes to arrive, and any other reply ten seconds. A server that's silent
  for ten seconds is given up on, after three tries.
- A ledger that's restored from a backup is trusted, and can put an outdated label on a box.
- A stop that's made in a run's last round waits for the next run. A run keeps the tariff that it
  started with.
- Owners and parcels are matched exactly, and needn't be known yet. So a mistyped request is
  confirmed, and matches nothing.
- A parcel that's too heavy by a wrong reading stays so until the shelf lists another weight. A wrong
  size is billed at once.
- Finding the heavy parcel in an overweight box can take extra boxes, each of which costs `per_box`.
- A parcel that was waiting for a person within an order goes despite a hold.
- A new owner or island isn't noticed once the warehouse has been asked to box the parcel, since the
  shelf no longer lists it.
- A label that's given up stays valid until the carrier has voided it. Until then, only the warehouse
  can keep its box from leaving.
- A labeled box that the warehouse reports as "working" still shows as ready. One that leaves though
  its label was refused is said to have left with it.

## What's proved
`stet prove` shows that these hold for every input. They're about what the servers report and what
they're sent, so real servers have to keep the promises in bold in API.md.

**Parcels.** The ledger never has a parcel in two boxes, and only frees a box's parcels once the
warehouse has confirmed that it's unpacked. A planned box has one owner and island, and is within
its limit by the planned weights. A bad entry on the shelf is set apart, and the sound ones are
kept. Whenever the shelf is read, each of those that's due has a box or waits for a person, unless
it's stopped, on hold or was missed in the past day. It only waits for a person if it came back, has
had ten failed boxes, or is too heavy for its owner's way by a weight that isn't a guess. Regrouping
ends.

**Sea freight.** No parcel that the shelf shows as marked is planned into an air box. A mark that's
seen on a boxed parcel is recorded for good. From then on, no air label is bought for it or put on its
box, and one that it already has is given up.

**Labels.** A box is only cleared for a label if the warehouse reported it with exactly its parcels
and within its weight limit, and one that's packed in any other way is to be unpacked. A box has at
most one label on record, which is saved before it's bought, and isn't replaced until the carrier
has voided it. That label is bought for the box's measurements and address, under a reference that
no other label has. A box is only ready once the warehouse has attached its label. If a check shows
that the box has changed, its label is to be voided, and if it has left, that's recorded. A box
gives up its label if the shelf shows one of its parcels with another address. No run buys more than
three labels for one box.

**Requests.** Each round goes by the requests that it read at its start. It plans no box with a
stopped parcel, no new order for a customer on hold and no air box for one who has chosen sea. For one
who has chosen air, it only plans marked parcels by sea. A box with a stopped parcel gets no label. If
it may have one on, that isn't voided until the box is canceled, has changed or would fly a marked
parcel. A request changes nobody else's, and is only confirmed once the call to save it has succeeded.

**Charges.** A box is billed for the fewest whole kilograms that cover both its weight and its size,
and an unpacked one isn't billed. An order's total is the sum of its boxes' charges. A new order takes
today's prices, and every box in it has those for good.

**Runs.** Each round goes through its other work before it checks the boxes that are waiting to leave.
`ship` doesn't exit with 0 while a box still needs a call, a parcel waits for a person, an entry is bad
or a stopped parcel has left, or if its last try to read the shelf failed.

Some of those proofs rest on two checks that are made on every change to the ledger, and that end the
program if they fail. A new box's parcels mustn't be boxed already, and an update mustn't refill a box,
forget a new address or a stop, or go back to an earlier label. The ledger is also checked as it's read.

## What's only tested
`stet test --scripts` runs the tests. Most are in src/scenes/, a file for each topic, where the real
program meets fake servers, kills, power cuts, disk faults, lost replies and other runs. The scripts in
test/ have the built program ship 10,000 parcels over real sockets. These things rest on tests alone:
- The servers' answers and the shelf's entries are read correctly, and the calls have the addresses
  and field names in API.md.
- Every box gets its call and has the answer recorded, and the next run reads what the last one saved.
  A run that's killed before it saves a mark relies on hearing of it again.
- No parcel goes early, the right parcels share a box, and an unmarked one flies if it can.
- A parcel's planned weight, its share of an overweight box and its count of failed boxes are right.
- Each box is put in the right customer's order, a regrouped one stays in its own, and an order from
  an early release finds its prices.
- Each command records the right request, and none that's confirmed is lost. A stop takes its parcel
  out of its order, or is refused if it has left. A choice costs no ordered box its label.
- A box that has left is closed with the right label and charge.
- No server is called while it has asked for a wait. New work and each waiting box get their turns at
  a busy one, and a run doesn't exit with 0 until it has checked each of those boxes.
- The reports are right, and say how each order ended even if a run is killed or can't print.
- The time limits hold. slow/slow_line.py tries the shelf's full five minutes, and is run by hand.
