// Groups a truck's receipts and refills into purchases, by how close they are in time.
import ./receipts { Receipt }
import ./spans { Span }
import ./units { Liters, Name }

// A receipt and a refill, or two of either, are in one purchase if they're no further apart.
pub const max_apart = 30m

pub data Refill { id: Int, span: Span, liters: Liters }

pub type Item = receipt(Receipt) | refill(Refill)

fn Item.span(self) -> Span {
  match self {
    :receipt(receipt) => Span { from: receipt.time, to: receipt.time }
    :refill(refill) => refill.span
  }
}

fn Item.paid(self) -> Liters {
  if self is :receipt(receipt) { receipt.liters } else { 0 }
}

fn Item.seen(self) -> Liters {
  if self is :refill(refill) { refill.liters } else { 0 }
}

pub data Purchase { span: Span, items: List<Item> }

pub fn Purchase.paid(self) -> Liters { @items.sum(item => item.paid()) }

pub fn Purchase.seen(self) -> Liters { @items.sum(item => item.seen()) }

pub fn Purchase.missing(self) -> Liters { @paid() - @seen() }

pub fn Purchase.reach(self) -> Span {
  Span { from: @span.from - max_apart, to: @span.to + max_apart }
}

// A period includes its start and not its end, so a purchase is in just one of two that meet.
pub fn Purchase.begins_in(self, from: Moment, to: Moment?) -> Bool {
  @span.from >= from and not (to is some(end) and @span.from >= end)
}

// By time, and then by number.
pub fn Purchase.receipt_numbers(self) -> List<Name> {
  @items
    .filter_map(item => if item is :receipt(receipt) { receipt } else { none })
    .sorted_by(receipt => (receipt.time, receipt.number[..]))
    .map(receipt => receipt.number)
}

pub fn Purchase.refill_ids(self) -> List<Int> {
  @items.filter_map(item => if item is :refill(refill) { refill.id } else { none }).sorted()
}

spec fn items_in(all: [Purchase]) -> [Item] { all.flat_map(purchase => purchase.items) }

spec fn is_spanned(purchase: Purchase) -> Bool {
  every item in purchase.items {
    purchase.span.from <= item.span().from and item.span().to <= purchase.span.to
  }
}

// Returns the purchases, oldest first. The receipts and the refills can be in any order.
pub fn group(receipts: [Receipt], refills: [Refill]) -> List<Purchase> {
  // **Counted once.** Each refill, and each receipt that isn't void, is in just one purchase.
  spec counted = receipts.filter(each => not each.is_void).map(each => Item.receipt(each))
    + refills.map(each => Item.refill(each))
  claim is_permutation(items_in(result), counted)

  // A purchase spans all that's in it, and is over 30 minutes from the next.
  claim every purchase in result { is_spanned(purchase) }
  claim every i in 1..result.size { result[i].span.from - result[i - 1].span.to > 30m }

  items = receipts.filter(receipt => not receipt.is_void).map(receipt => Item.receipt(receipt))
    + refills.map(refill => Item.refill(refill))

  var found = List<Purchase>()
  sorted = items.sorted_by(item => item.span().from)
  for index, item in sorted {
    invariant items_in(found) == sorted[..index]
    invariant every purchase in found { is_spanned(purchase) }
    invariant every i in 1..found.size { found[i].span.from - found[i - 1].span.to > 30m }
    invariant if found.size > 0 {
      index > 0 and found[found.size - 1].span.from <= sorted[index - 1].span().from
    }

    span = item.span()
    if edit found.last() is some(latest) and span.from - latest.span.to <= max_apart {
      latest.span.to = max(latest.span.to, span.to)
      latest.items.push(item)
    } else {
      found.push(Purchase { span, items: [item] })
    }
  }

  found
}
