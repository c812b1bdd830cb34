// Limits how many labels one run buys for each box.
import ./box { BoxId }

const max_labels = 3

// It counts references and not replies, since a purchase may be paid for though its reply is lost,
// and costs nothing more if it's repeated.
pub type Allowance { pub readonly references: Map<BoxId, List<Text>> = Map() }
  claim every _, used in @references { used.size <= 3 }

pub spec fn forgets_nothing(later: Allowance, earlier: Allowance) -> Bool {
  every box, used in earlier.references {
    every reference in used { later.covers(box, reference) }
  }
}

pub fn Allowance.new() -> Allowance { Allowance {} }

pub fn Allowance.covers(self, box: BoxId, reference: Text) -> Bool {
  @references.get(box) is some(used) and used.has(reference)
}

// Says whether the run may buy this label, and counts it if so.
pub fn Allowance.admit(edit self, box: BoxId, reference: Text) -> Bool {
  claim result == @covers(box, reference) and forgets_nothing(self, old self)
  claim result or (old @references).get(box)?.size == 3

  if @covers(box, reference) { return true }

  edit used = @references.get_or_insert(box, [])
  if used.size >= max_labels { return false }
  used.push(reference)
  true
}
