// Answers a handheld's question from the storeroom's records. Nothing here waits or reads a clock.
import ./parts { Name, Quantity }
import ./storeroom { Records }

pub data Question { part: Name, quantity: Quantity, machine: Name }

pub type Answer = in_stock | too_few(available: Int)

pub type Refusal = unknown_part

pub fn answer(records: Records, question: Question) -> Answer fails Refusal {
  available = records.stock.get(question.part) else fail :unknown_part
  if available >= question.quantity { :in_stock } else { :too_few(available) }
}
