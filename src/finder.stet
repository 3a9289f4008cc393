// Answers a handheld's question from the storeroom's records. Nothing here waits or reads a clock.
import ./parts { Name, Quantity }
import ./storeroom { Storeroom }

pub data Question { part: Name, quantity: Quantity, machine: Name }

pub type Answer = in_stock | too_few(available: Int)

pub type Refusal = unknown_part | unknown_machine

pub fn answer(room: Storeroom, question: Question) -> Answer fails Refusal {
  available = room.records.stock.get(question.part) else fail :unknown_part
  if not room.records.machines.has(question.machine) { fail :unknown_machine }
  if available >= question.quantity { :in_stock } else { :too_few(available) }
}
