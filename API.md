# What the warehouse and the carrier have to do
Every call has a bearer token. Bodies are JSON, and fields that aren't named here are ignored.
Weights are whole grams, from 1 to 1,000,000,000, and sizes whole centimeters, from 1 to 2,000.
The list of parcels may take 256 MiB, which is over a million of them, and any other reply 16 MiB.
Either server may answer 429 or 503 with a `Retry-After`, and the run then leaves it alone that long.

## The warehouse
### `GET /parcels`
Lists each parcel that's on the shelf, once. One that's in a box or is missing isn't listed.

    {"parcels": [{"id": "P1", "owner": "ann", "island": "Grenada",
                  "received_at": "2027-01-02T15:04:05Z", "grams": 2000,
                  "cm": {"length": 20, "width": 10, "height": 10}, "sea_only": false}]}

### `PUT /repacks/BOX`
Orders a box of these parcels: `{"parcels": ["P1", "P2"]}`. The command chooses the id. A repeat
succeeds and changes nothing, even if the box has been canceled since. A parcel that isn't on the
shelf doesn't fail the order, but makes the box `short`.

### `GET /repacks/BOX`
Gives the box's state, which is one of these:

| Answer | Meaning |
|-|-|
| `{"state": "working"}` | It's being packed. |
| `{"state": "short", "missing": ["P2"]}` | These parcels can't be found. |
| `{"state": "packed", "revision": 1, "grams": 3400, "cm": {…}, "parcels": [{"id": "P1", "sea_only": false}]}` | It's been measured, and holds these parcels. |
| `{"state": "departed"}` | It has left with its label. |
| `{"state": "canceled"}` | Its parcels are back on the shelf. |

**A box leaves only with a label for its current revision.** If its weight, size, parcels or their
marks change, or it turns out to be short, the warehouse raises the revision and takes the label off.

### `PUT /repacks/BOX/label`
Puts a label on the box: `{"revision": 1, "tracking": "T1"}`. Answers 409 unless the box is packed
and that's its revision. A 202 counts as not done yet, as it does for a `DELETE`, and the call is
repeated.

### `DELETE /repacks/BOX`
Cancels the box, even if it has a label on. Once it answers, the parcels that were in it are listed
again. A repeat succeeds. Answers 409 if the box has left.

## The carrier
### `PUT /labels/REFERENCE`
Buys a label, and answers `{"tracking": "T1", "cents": 1850}`. **The carrier charges once for each
reference,** and answers a repeat with the same label, however much later it comes.

    {"box": "B-5f0c…", "service": "air", "recipient": "ann", "island": "Grenada", "grams": 3400,
     "cm": {"length": 20, "width": 10, "height": 20}}

### `DELETE /labels/REFERENCE`
Voids the label and refunds it. A repeat succeeds, and so does a call for a reference that was never
bought. **Any later purchase with that reference is refused.** Answers 409 if the label has been used.

For both servers, a 202 in reply to a `DELETE` counts as not done yet, and the call is repeated.
