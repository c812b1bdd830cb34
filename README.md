# Parcel consolidation orders
`consolidate` groups customers' waiting parcels into island-bound boxes, has the warehouse repack
them, and buys their labels. If a parcel is missing, a box is overweight or a parcel is marked for
sea freight late, it voids any label, regroups and reports the revised charges.

## Try it
`stet build` writes the program to tmp/main. This runs it against a pretend warehouse and carrier,
where one parcel is missing and another is heavier than listed:

    python3 demo/servers.py 8700 & sleep 1
    export WAREHOUSE_URL=http://127.0.0.1:8700 WAREHOUSE_TOKEN=demo
    export CARRIER_URL=http://127.0.0.1:8700 CARRIER_TOKEN=demo
    tmp/main --tariff demo/tariff.json plan
    tmp/main --tariff demo/tariff.json ship --poll 1s
    tmp/main status bob
    kill $!; rm -r data

The last report is this, with other ids:

    Order 2 for bob, to Nevis: $164.50, revised from $138.50
      B-4bec9a02ab03d28d by air: P4, P5
        no charge; unpacked, because it was overweight at 31.4 kg
      B-216263fc92a10474 by air: P4
        $84.50 for 17 kg; ready to leave with label T3 (cost $46.00)
      B-a74733cdde2124a8 by air: P5
        $80.00 for 16 kg; ready to leave with label T4 (cost $43.50)

## Use it
- `plan` shows the boxes that are due, and changes nothing.
- `ship` orders them, and asks the warehouse every `--poll` (15s) until all are labeled or `--wait`
  (30m) is up. Run it regularly, since each run also looks for changes in the boxes that haven't
  left. It can be killed at any point, and the next run carries on.
- `status [OWNER]` shows the orders and their charges, without calling a server.

`--tariff` (tariff.json) has the prices and limits, as in [demo/tariff.json](demo/tariff.json). A box
costs `per_box`, plus `per_kg` for each started kilogram of its weight or of its volume over
`cm3_per_kg`, whichever is greater. `--data` (data) is the folder for the ledger, which is the only
record of the boxes and labels, so keep it. [API.md](API.md) says what the two servers have to do,
and [NOTES.md](NOTES.md) has the smaller rules.

| Exit code | Meaning |
|-|-|
| 0 | Everything that's due is labeled, or is reported as being in no box. |
| 1 | A person is needed: `ship` was refused by a server, a box left unlabeled, or a parcel is too heavy, came back or keeps being unpacked. |
| 2 | An option, a setting, the tariff or the ledger is wrong. |
| 3 | It's unfinished, so run it again. |

## What's proved
- The ledger never has a parcel in two boxes that haven't been unpacked. That rule is checked on
  every call that adds or updates a box, and when the ledger is read.
- A planned box has one owner and one island, is within its weight limit by the planned weights, and
  has no marked parcel if it's to fly.
- A label is only bought for a box that, as the warehouse reported it, holds exactly its parcels,
  isn't overweight, and has no marked parcel if it's to fly.
- A box has at most one label on record, and that's the only one that's bought for it, after the
  record has been saved. No step drops or replaces it, or unpacks the box, until the call to void it
  has succeeded.
- Given a box's weight and volume, it's billed for the fewest whole kilograms that cover both. A box
  that was unpacked has no charge.

## What's only tested
- That what's sent to the servers matches the record, and so that the carrier never holds two valid
  labels for a box and no marked parcel flies. The tests use fake servers, with kills, power cuts,
  disk faults, lost and late replies, and several runs at once. Real servers have to keep the promises
  in bold in API.md.
- Noticing that a labeled box has changed, which parcels are due, that none is forgotten, that
  regrouping ends, an order's totals, and the reports.
- The built program ships 10,000 parcels over real sockets, and is killed partway.
