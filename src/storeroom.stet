// What the server knows about the mine. It comes from one JSON file, and is never changed here.
import json { Json }
import settings
import ./parts { Stock }

// The file's contents.
pub data Records is Json {
  as_of: Moment,  // when the stock was exported
  stock: Stock,   // every known part, including those that have run out
}

pub fn read_file(file: Path) -> Records { settings.json_file<Records>(file) }
