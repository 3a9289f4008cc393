// The names and amounts that the rest of the program is written in.

const max_name_size = 64
pub const max_quantity = 1_000_000
pub const max_stock = 1_000_000_000

// A part number, or the name of a machine or a job. It's a single word in a request or a reply.
pub type Name = Text where is_name(it), "must be 1 to 64 printable ASCII characters, with no spaces"

pub type Quantity = Int where 1 <= it <= max_quantity
pub type Count = Int where 0 <= it <= max_quantity  // some or all of a quantity
pub type StockLevel = Int where 0 <= it <= max_stock

// How many units of each part are on the shelf.
pub type Stock = Map<Name, StockLevel>

// How many units of each part something needs.
pub type Amounts = Map<Name, Size>

// Returns how many units of a part the amounts have.
pub fn units(amounts: Amounts, part: Name) -> Size {
  claim if amounts.has(part) { result == amounts[part] } else { result == 0 }

  amounts.get(part) else 0
}

pub fn is_in_stock(stock: Stock, amounts: Amounts) -> Bool {
  claim result == every part: Name { units(amounts, part) <= (stock.get(part) else 0) }

  amounts.all((part, count) => count <= (stock.get(part) else 0))
}

fn is_name(text: Str) -> Bool {
  1 <= text.size <= max_name_size and text.bytes.all(byte => byte is '!'..='~')
}

expect is_name("7W-2326/b") and is_name("x".repeat(64))
expect not is_name(each("", "7W 2326", "7W\n", "Ø7", "x".repeat(65)))
