// Writes a table of whole numbers in few bits, and loses nothing. FORMAT.md gives the layout.
//
// Each column is divided by its greatest common divisor. So the fitting can save bits just by
// choosing round numbers, and the file needn't know which ones it chose.
import cursor
import leb128
import cursor/bits

const largest = 1 << 32
pub type Cell = Int where -largest <= it <= largest

// The difference between two cells, with its sign, fits in this many bits with room to spare.
const most_bits = 36
const order_bits = 5
type Order = Int where 0 <= it < 1 << order_bits

pub data Malformed {}

pub fn put_table<n>(edit out: List<u8>, rows: [[Cell; n]]) {
  leb128.put(edit out, u64(rows.size))
  if rows.is_empty() { return }
  var writer = bits.Writer.new()
  for column in 0..n { put_column(edit writer, rows.map(row => row[column])) }
  out.append(writer.finish())
}

fn put_column(edit writer: bits.Writer, cells: [Cell]) {
  var unit = 0
  for cell in cells { unit = unit.gcd(cell) }
  unit = max(unit, 1)
  plain = cells.map(cell => zigzag(cell / unit))
  changes = List.filled_by(cells.size, i => {
    zigzag((cells[i] - if i == 0 { 0 } else { cells[i - 1] }) / unit)
  })

  (plain_order, change_order) = (best_order(plain), best_order(changes))
  uses_changes = total_bits(changes, change_order) < total_bits(plain, plain_order)
  order = if uses_changes { change_order } else { plain_order }
  put_number(edit writer, unit - 1, 0)
  writer.put(Int(uses_changes), 1)
  writer.put(order, order_bits)
  for number in (if uses_changes { changes[..] } else { plain[..] }) {
    put_number(edit writer, number, order)
  }
}

fn best_order(numbers: [Int]) -> Order {
  var best: Order = 0, fewest = Int.max_value()
  for order in 0..1 << order_bits {
    total = total_bits(numbers, order)
    if total < fewest { (best, fewest) = (order, total) }
  }

  best
}

fn total_bits(numbers: [Int], order: Order) -> Int {
  numbers.sum(number => 2 * (number + (1 << order)).bit_width() - order - 1)
}

// An exponential Golomb code.
fn put_number(edit writer: bits.Writer, number: Int, order: Order) {
  shifted = number + (1 << order)
  width = shifted.bit_width() - 1
  writer.unary(u32(width - order))
  if width > 32 { writer.put(shifted >> 32, width - 32) }  // One put takes at most 32 bits.
  writer.put(shifted, min(width, 32))
}

fn zigzag(number: Int) -> Int { Int(leb128.zigzag(number)) }

pub fn read_table<n>(edit input: cursor.Cursor) -> List<[Cell; n]> {
  count = input.varint_size()

  // Every cell takes a bit, so a short file can't ask for much memory.
  if i128(count) * n > 8 * input.remaining() { fail Malformed {} }
  var rows = List.filled<[Cell; n]>(count, [0; n])
  if count == 0 { return rows }
  var reader = bits.reader(input.rest)
  for column in 0..n {
    unit = read_number(edit reader, 0) + 1
    uses_changes = reader.unsigned(1) == 1
    order = Order.of(reader.unsigned(order_bits)) else fail Malformed {}
    var previous: Cell = 0
    for edit row in rows {
      amount = i128(leb128.from_zigzag(u64(read_number(edit reader, order)))) * unit
      cell = amount + if uses_changes { previous } else { 0 }
      if not (-largest <= cell <= largest) { fail Malformed {} }
      previous = Int(cell)
      row[column] = previous
    }
  }

  _ = input.bytes(reader.position.ceil_div(8))
  rows
}

fn read_number(edit reader: bits.Reader, order: Order) -> Size {
  zeros = reader.unary()
  if zeros > most_bits - order { fail Malformed {} }
  width = zeros + order
  (1 << width) + reader.unsigned(width) - (1 << order)
}
