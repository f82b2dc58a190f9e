// Synopses in each of the older formats, which owners may have no tables for. No build can save
// these any more, so the files and their figures never change. formats.tests says what's tested.

const saved_files = embed "files/"

// What a synopsis was asked. A hotel of the chain has its number.
pub type Questions = rectangles | months | chain(Int)

// Each name is a format and then a table. `checksum` is of its answers when it was saved.
//
// - The small tables are in support/examples.tests. `one_to_twelve` has every term. `uneven` has
//   the least budget or 350 bytes, and events on dates 20 and 21, except in `second_uneven_least`.
// - The chain is in bench/hotels.stet. Hotel 19's file is what the first version gives if it ranks
//   as many terms as it would for 619 more bytes.
// - The demo's hotel has 4,000 bytes, and its export is on day 1460.
pub table Saved       | byte_size: Int | rooms: Int? | limit: Int? | asked: Questions | checksum: Int {
  first_one_to_twelve | 124            | none        | none        | :rectangles      | -1293796040281179428
  first_uneven_least  | 179            | none        | none        | :rectangles      | -1113912471920395010
  first_uneven_350    | 335            | none        | none        | :rectangles      | 231014262353693832
  first_chain_0       | 15_972         | none        | none        | :chain(0)        | 1543240201
  first_chain_4       | 3948           | none        | none        | :chain(4)        | 22953407
  first_chain_19      | 63_954         | none        | none        | :chain(19)       | 690943402
  second_uneven_least | 152            | none        | none        | :rectangles      | -3293729230478701789
  second_uneven_350   | 342            | none        | none        | :rectangles      | 231014262353693832
  second_demo         | 3993           | none        | none        | :months          | 617082022
  third_demo          | 3993           | 300         | 300         | :months          | 943553983
  third_demo_exported | 3978           | 250         | 253         | :months          | 996274999
}

pub fn Saved.bytes(self) -> List<u8> {
  for (file_name, contents) in saved_files {
    if file_name == "{@name}.hbs" { return contents }
  }

  panic("each has a file")
}
