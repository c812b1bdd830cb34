// Turns the shelf into orders, and adds up their charges. An order is the boxes that were quoted to
// a customer together.
import ./box { Box, OrderNumber }
import ./ledger { Ledger }
import ./parcel { Name, Parcel, ParcelId }
import ./plan { Item, Plan }
import ./regroup
import ./tariff { Tariff, Usd }

// A box that's yet to be entered in the ledger.
pub data Draft { order: OrderNumber, plan: Plan, is_regrouped: Bool = false }

pub data Proposal { drafts: List<Draft>, not_due: List<Item>, too_heavy: List<Item> }

pub fn propose(book: Ledger, shelf: [Parcel], prices: Tariff, now: Moment) -> Proposal {
  Loose { fresh, returned, too_soon } = sort_shelf(book, shelf, now)
  grouping = plan.pack_due(fresh, prices, now)
  var proposal = Proposal {
    drafts: number_orders(grouping.plans, after: book.last_order()),
    not_due: grouping.not_due + too_soon,
    too_heavy: grouping.too_heavy,
  }

  for order, items in returned {
    regrouped = plan.pack(items, prices)
    proposal.drafts.extend(regrouped.plans.map(plan => Draft { order, plan, is_regrouped: true }))
    proposal.too_heavy.extend(regrouped.too_heavy)
  }

  proposal
}

// The parcels that are in no box.
data Loose {
  fresh: List<Item> = [],
  returned: Map<OrderNumber, List<Item>> = Map(),
  too_soon: List<Item> = [],
}

fn sort_shelf(book: Ledger, shelf: [Parcel], now: Moment) -> Loose {
  var loose = Loose {}
  for parcel in shelf {
    box = book.box_of(parcel.id) else {
      loose.fresh.push(Item(parcel))
      continue
    }

    // A boxed parcel is still listed until the warehouse has its order.
    :unpacked(findings) = box.stage else continue
    match regroup.fate(parcel, box.plan, findings, now) {
      :same_order(item) => loose.returned.get_or_insert(box.order, []).push(item)
      :new_order(item) => loose.fresh.push(item)
      :too_soon(item) => loose.too_soon.push(item)
    }
  }

  loose
}

// Gives each customer one new order for each island.
fn number_orders(plans: [Plan], after: OrderNumber) -> List<Draft> {
  var numbers = Map<(Text, Text), OrderNumber>(), drafts = List<Draft>()
  for plan in plans.sorted_by(plan => (plan.owner[..], plan.island[..])) {
    next = after + numbers.size + 1
    drafts.push(Draft { order: numbers.get_or_insert((plan.owner, plan.island), next), plan })
  }

  drafts
}

pub data Order {
  number: OrderNumber,
  owner: Name,
  island: Name,
  boxes: List<Box> = [],
  left_out: List<ParcelId> = [],  // These were in a box that was unpacked, and are in none now.
}

// Lists the orders, oldest first.
pub fn all_in(book: Ledger) -> List<Order> {
  var found = Map<OrderNumber, Order>()
  for _, box in book.boxes {
    empty = Order { number: box.order, owner: box.plan.owner, island: box.plan.island }
    edit order = found.get_or_insert(box.order, empty)
    order.boxes.push(box)
    if box.is_unpacked() {
      order.left_out.extend(box.plan.parcel_ids().filter(id => book.box_of(id)?.id == box.id))
    }
  }

  found.values()
}

// What the customer was to pay, before anything had been packed.
pub fn Order.quote(self) -> Usd {
  @boxes.filter(box => not box.is_regrouped).sum(box => box.plan.estimate().amount)
}

pub fn Order.total(self) -> Usd {
  @boxes.filter_map(box => box.charge()).sum(charge => charge.amount)
}
