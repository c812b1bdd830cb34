// Turns the shelf into orders, and adds up their charges. An order is the boxes that were quoted to
// a customer together.
import ./box { Box, OrderNumber }
import ./ledger { Ledger }
import ./parcel { Name, Parcel }
import ./plan { Item, Plan }
import ./tariff { Tariff, Usd }

// A box that's yet to be entered in the ledger.
pub data Draft { order: OrderNumber, plan: Plan }

pub data Proposal { drafts: List<Draft>, not_due: List<Item>, too_heavy: List<Item> }

pub fn propose(book: Ledger, shelf: [Parcel], prices: Tariff, now: Moment) -> Proposal {
  // A parcel stays on the shelf until the warehouse gets to its order.
  loose = shelf.filter(parcel => not book.is_boxed(parcel.id))
  grouping = plan.pack_due(loose.map(parcel => Item(parcel)), prices, now)
  drafts = number_orders(grouping.plans, after: book.last_order())
  Proposal { drafts, not_due: grouping.not_due, too_heavy: grouping.too_heavy }
}

// Gives each customer one new order for each island.
fn number_orders(plans: [Plan], after: OrderNumber) -> List<Draft> {
  var numbers = Map<(Text, Text), OrderNumber>(), drafts = List<Draft>()
  for plan in plans.sorted_by(plan => (plan.owner[..], plan.island[..])) {
    next = after + numbers.size + 1
    drafts.push(Draft { order: numbers.get_or_insert((plan.owner, plan.island), next), plan })
  }

  drafts
}

pub data Order { number: OrderNumber, owner: Name, island: Name, boxes: List<Box> }

// Lists the orders, oldest first.
pub fn all_in(book: Ledger) -> List<Order> {
  var found = Map<OrderNumber, Order>()
  for _, box in book.boxes {
    empty = Order { number: box.order, owner: box.plan.owner, island: box.plan.island, boxes: [] }
    found.get_or_insert(box.order, empty).boxes.push(box)
  }

  found.values()
}

pub fn Order.is_open(self) -> Bool { @boxes.any(box => not box.is_closed()) }

// What the customer was to pay, before anything had been packed.
pub fn Order.quote(self) -> Usd { @boxes.sum(box => box.plan.estimate().amount) }

pub fn Order.total(self) -> Usd {
  @boxes.filter_map(box => box.charge()).sum(charge => charge.amount)
}
