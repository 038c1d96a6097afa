// Sorts orders that are stored as JSON, by customer and then by largest total. Getting a key means
// decoding a record, so that's the work to save.
import abbrevsort
import json { Json }

data Order { id: Int, customer: Text, cents: u32 }

Order is Json

// A key's bytes have to compare as its fields should. The zero ends the name, so that "Ann" comes
// before "Anna" whatever follows, and no name here has a zero of its own. A big-endian number
// sorts by its value, and flipping its bits puts the largest first.
fn add_key(record: Str, edit key: List<u8>) {
  order = json.decode<Order>(record)
  key.extend(order.customer)
  key.push(0)
  key.put_be32(~order.cents)
}

fn sample_records(count: Int) -> List<Text> {
  List.filled_by(count, id => {
    customer = "customer-{(id * 7919 % 500).zero_pad(3)}"
    json.encode(Order { id, customer, cents: u32(id * 104_729 % 99_991) })
  })
}

fn main() {
  records = sample_records(10_000)

  // If a record can't be decoded, the sort fails with the decoder's own error.
  sorted = abbrevsort.sort(records.size, (record, edit key) => add_key(records[record], edit key))

  for record in sorted.order.first_items(3) { Console.print(records[record]) }
  Console.print("sorted {records.size} records with {sorted.fetches} fetches")
}
