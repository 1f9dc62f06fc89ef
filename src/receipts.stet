// What a pump says was paid for. Receipts are kept apart from the readings and the books.
import ./units { Liters, Name }

pub type Paid = Liters where 0 < it <= 100_000

// No two receipts in the fleet have the same `number`.
pub data Receipt { number: Name, time: Moment, liters: Paid, is_void: Bool = false }
