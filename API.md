# What the warehouse and the carrier have to do
Every call has a bearer token. Bodies are JSON, and fields that aren't named here are ignored.
Weights are whole grams, from 1 to 1,000,000,000, and sizes whole centimeters, from 1 to 2,000.

## The warehouse
### `GET /parcels`
Lists each parcel that's on the shelf, once. One that's in a box or is missing isn't listed.

    {"parcels": [{"id": "P1", "owner": "ann", "island": "Grenada",
                  "received_at": "2027-01-02T15:04:05Z", "grams": 2000,
                  "cm": {"length": 20, "width": 10, "height": 10}, "sea_only": false}]}

### `PUT /repacks/BOX`
Orders a box of these parcels: `{"parcels": ["P1", "P2"]}`. The command chooses the id. A repeat
succeeds and changes nothing, even if the box has been canceled since.
