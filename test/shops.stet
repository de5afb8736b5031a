// A shop whose offers are too many to join to all of its customers.

import whynot { Table, Tables, Value, int }
import ./writing { numbers }

// The ten customers who spend the most are on the gold plan, and the rest are on the basic one.
// Each customer has one account, and a quarter of the offers.
pub fn shop(size: Size) -> Tables {
  customers: List<List<Value>> = List.filled_by(size, id => {
    [int(id), int(id), int(id), int(id % 4), :text(if id >= size - 10 { "gold" } else { "basic" })]
  })

  Map.of_pairs([
    ("customers", Table.new(["id", "spend", "age", "region", "plan"], customers)),
    ("offers", numbers(["offer", "region", "kind"], size, offer => [offer, offer % 4, offer % 3])),
    ("accounts", numbers(["id", "team"], size, id => [id, id / 4 % 2])),
  ])
}
