// The course of a walk through a customer's entries.
import ./entries { EntryId }

pub type Order = newest | oldest

pub spec fn Order.has_before(self, id: Int, other: Int) -> Bool {
  if self is :newest { id > other } else { id < other }
}

// Where a walk goes. It begins with the entry that follows `past` in its order.
pub data Route { order: Order, past: EntryId? }

pub spec fn Route.reaches(self, id: Int) -> Bool {
  if @past is some(past) { @order.has_before(past, id) }
}
