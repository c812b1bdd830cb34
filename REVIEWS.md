# Reviews

## 2027-01-07, of f6ce101
I ran the built program against demo/servers.py, with failures added, under the demo's tariff. Unless
it says otherwise, a parcel below is Ann's, is unmarked and has waited eight days.

### Bugs, worst first
**1. A parcel is held as too heavy on a guess, even after it's been weighed alone and fits.**
- Input: P1 and P2 are both listed at 20,000 g, but P2 really weighs 55,000 g. Run `via ann sea` and
  `ship`. Their box is overweight, so each gets its own, and P1's is measured at 20,400 g and labeled
  (`$40.20 for 21 kg`). Run `via ann air`, have the warehouse cancel P1's box, and run `ship`.
- Right answer: P1 flies in order 1, at $102.50, and `ship` exits with 0. The ticket regroups it by
  her present choice. The shelf says 20 kg, the scale said 20.4 kg, and air takes 30 kg. NOTES.md says
  that a share is kept within her way's limit "if it fitted that before, so that it's tried alone".
- It did: `P1 for ann is too heavy to go by air, at 37.2 kg`, no box and exit code 1, and the same on
  the next run. Nothing ever weighed 37.2 kg.
- It also happens with no choice. P1 (20,000 g) and P2 (listed at 5,000 g, really 60,000 g) are both
  marked, and their box is being packed when the sea's `max_grams` drops to 50,000. P1 should sail
  alone, but `ship` says `P1 for ann is too heavy to ship, at 63.52 kg`, and never has it weighed.

**2. Planning takes minutes when many parcels are due.**
- Input: `plan`, with parcels of 1 to 4 kg that are all due, two for each customer.
- Right answer: seconds. API.md allows "over a million" parcels, and no customer's boxes depend on
  another's. With none of them due, a million take 0.9 s.
- It did: 50,000 parcels took 0.9 s, 100,000 took 4 s, 200,000 took 17 s and 400,000 took 125 s. A
  million (194 MB) hadn't finished when I stopped it after 20 minutes. The sizes that one shop is
  likely to have are fine: `ship` labeled 30,000 parcels in 7 s.

**3. `plan` says nothing of a parcel whose order hasn't been confirmed.**
- Input: P1 weighs 2,000 g. Run `ship` while the warehouse answers 403 to `PUT /repacks/BOX`, and then
  run `plan`. P1 is still on the shelf.
- Right answer: a line that names P1. NOTES.md says that `plan` "names a listed parcel whose box it
  last knew as open", and this box is neither unpacked nor gone.
- It did: just `0 boxes to order, 0 parcels not due yet.`, and exit code 0. It says the same after
  `via ann sea` and `hold ann 2099-01-01`, though the next `ship` then orders that box and buys it
  an air label.

### For the owner to decide
Each of these follows the notes or a gap that they name, and I saw each happen.
- **A share of an overweight box follows its parcel into a new order,** even once the parcel has been
  weighed alone. A 2 kg parcel that had been labeled at $21.50 was stopped and resumed, and was then
  quoted `about $138.50 for 29 kg`. Under `any`, bug 1's 20 kg parcel sails though it could fly. The
  final charge is as measured. Should a later weighing replace the guess?
- **A wrong reading of the scale can't be corrected to the listed weight.** If a 2,000 g parcel's box
  is once measured at 80 kg, it stays "too heavy to ship" while the shelf rightly says 2,000 g. Listing
  it at 2,001 g frees it. Should there be a command for that?
- **A box that has left can stay open for good, and every `ship` then exits with 1.** If a stopped box
  leaves just as its label is voided, `status` goes on saying `being packed`, it's charged at the
  estimate, and `stop` confirms a stop for the other parcel in it. If a box leaves just before a void
  for a late mark, which the carrier then refuses, its label forever `has yet to be voided`. (That one
  needs a warehouse that marks a parcel without a new revision.) Should a person be able to close one?
- **A request for a mistyped name is confirmed, and does nothing.** After `via Ann sea` and `stop p1`,
  ann's P1 was labeled by air, with no warning. A mistyped `--data` starts a new folder, and so does
  the same. Should `ship` or `requests` point out a request that matches nothing?
- **A parcel that was waiting for a person goes despite a hold,** if it had been in an order. One that
  turned out too heavy to fly was shipped after `hold ann 2099-01-01` and `via ann any`.
- **A marked parcel sails without a word to a customer who chose air.** That's NOTES.md's open question.
- **A new owner or island isn't noticed once the warehouse has a box's order,** since the shelf no
  longer lists the parcel. Its label stays in the first owner's name.

### What I tried, and found nothing wrong with
- 300 random stories of arrivals, choices, stops, cancellations, new weights, late marks, departures,
  refused calls and lost replies. No parcel had two valid labels, flew marked, was boxed against a
  request or was forgotten, and the totals matched the valid labels' measurements.
- Four `ship`s and forty requests at once, twenty kills in a row, a purchase that took 35 s, and
  redirects in reply to a void.
- Dates from the year 0 to 9999, and a leap second. Holds for today, tomorrow and days that don't exist.
- Names with quotes, joiners or a leading dash. Entries with lone surrogates, repeated keys, huge
  numbers and deep nesting.
- Saved files that are cut short or empty, requests behind a link, and bad options and prices.

## 2027-01-07, a second look, at e6f1f32
The code and the setup are as above, and the bugs above still stand. I looked at slow and busy
servers, upgrades, a long history, and a ledger that's been restored or linked.

### Bugs, worst first
**1. If the warehouse limits calls, boxes that are waiting to leave shut out every new one.**
- Input: 70 boxes are labeled and haven't left, and P1 is due. The warehouse takes 60 calls in each
  minute, and answers the rest with 429 and a `Retry-After` for the minute's end. Run `ship --wait 5m`.
- Right answer: P1 is boxed and labeled. That needs four calls to the warehouse, which took 360.
  NOTES.md treats a 429 as a failure that passes. With 50 boxes waiting, P1 is labeled in a minute.
- It did: all 360 calls were checks of the labeled boxes, and all 11 for the shelf got a 429. It said
  `can't list the parcels: the peer is busy: 429`, and exited with 3. P1 wasn't boxed or named, and
  no round got further than the first.

**2. A shelf that takes over ten seconds to download can never be read, so nothing new ships.**
- Input: the shelf has P1 and 79,999 parcels that aren't due. That's 14.8 MB, which the warehouse
  sends steadily at 10 Mbit/s, in 12 s. Run `plan`, or `ship --wait 1m`.
- Right answer: a box for P1, which `plan` does show at 20 Mbit/s. API.md lets the list take 256 MiB
  and gives no time limit. A list of that size would need 215 Mbit/s.
- It did: it broke off each download, three for `plan` and six for `ship`, and exited with 3, saying
  `can't list the parcels: the response was incomplete, because the call's timeout (10 s by default)
  ran out`. The command has no option to raise that.

**3. A missing parcel that comes back with another owner still waits a day.**
- Input: P1's box is short of P1. After `ship`, the shelf lists P1 as Bob's. Run `plan` and `ship`.
- Right answer: a new order for Bob at once. NOTES.md says that one that "comes back with another
  owner or island" goes in a new order "without that delay". If that wasn't meant for a missing
  parcel, it's the note that's wrong.
- It did: `0 boxes to order, 1 parcel not due yet.` `ship` printed nothing, and exited with 0.

### For the owner to decide
Each of these follows the notes or falls outside them, and I saw each happen.
- **A stop that's made during a run's last round waits for the next run.** `stop P1` was confirmed
  while its label was being bought. `ship --wait 30m` then attached the label, said `ready to leave`
  and exited with 0, with no word of the stop. Should a run read the requests again before it ends?
- **A busy carrier can stretch a round, and a stop waits all that time.** With 80 labels to buy, and
  a 503 with `Retry-After: 15` for each, `ship --wait 1m` took five minutes. A stop that was made in
  its first seconds was never heeded. A 429 with `Retry-After: 60` isn't waited for at all, and the
  carrier got 400 purchase calls in that minute. Should a busy answer put off the other boxes too?
- **While either server is down, a stopped parcel's box keeps a valid label.** If it's the carrier,
  the warehouse could cancel the box, but isn't asked to. `ship` exits with 3. Should it call for a person?
- **A restored ledger is trusted without warning.** After a backup, a box got a second label. The
  backup was put back, and the box was weighed again at 20.4 kg. `ship` put that second label on it,
  which was for 2.4 kg, and exited with 0. Where the box had been regrouped since the backup, the order
  came to `$0.00` while the forgotten box kept a paid label. Should README.md warn of this?
- **A slip in a box's size is billed at once.** Millimeters given as centimeters made an order
  `$5,408.00, revised from $21.50`, with a label and exit code 0. Should such a jump wait for a person?
- **A box is said to have `left with label T1`, even if the warehouse refused that label** with a 403
  and then reported it as departed. The exit code is 0, where NOTES.md has 1 for a box that left
  unlabeled. That needs a warehouse that breaks API.md.
- **A labeled box is still `ready to leave`, with exit code 0,** if the warehouse has gone back to
  saying `working`, or lists its parcel on the shelf as well. Should `ship` mention either?
- **A run keeps the tariff that it started with.** After air was changed to $9.00 a kilogram and a
  20 kg limit, a running `ship` flew a new 25 kg parcel at $4.50. Should each round read the tariff?

### What I tried, and found nothing wrong with
- Upgrades from five earlier releases, each built and left stuck at every kind of call about a box.
  In all 70 cases today's program carried on, heeded a stop and a choice, and had the right labels
  and totals.
- A ledger of 950,000 boxes, as it grew past 1 GiB: `ship` took 10 s and up to 3.5 GiB of memory. One
  box of 10,000 parcels took under a second.
- Extra and reordered fields, 204s, chunked replies and ones with no length, a byte-order mark,
  `2000.0` as a weight, escape codes in an error, and addresses with a path.
- A 409 after a lost reply or a 5xx, for ordering, attaching, voiding and unpacking.
- A stranger's parcel in a box, one heavy parcel among twenty, SIGINT and SIGTERM, and time zones at
  the ends of the calendar. A ledger that's linked out of its folder is refused, with exit code 2.
