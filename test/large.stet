// Asks about a large export, in the ways that would be slow if any part took quadratic time. An
// argument sets the number of orders, which is a multiple of 10,000.

import whynot { Answer, Overwrite, Pipeline, Rounding, Table, Tables, Value, int }
import ./checking { check_answer }
import ./writing { at_least, deduplicate, filter, join }

fn shop(orders: Size) -> Tables {
  customers = orders / 10
  customer_rows: List<List<Value>> = List.filled_by(customers, id => {
    [int(id), :text("Customer {id}"), :text(if id % 2 == 0 { "North" } else { "South" })]
  })

  // Each order has a total of its own, and the cancelled ones are the first half.
  order_rows: List<List<Value>> = List.filled_by(orders, id => {
    [
      int(id),
      int(id % customers),
      int(id),
      :text(if id < orders / 2 { "cancelled" } else { "paid" }),
    ]
  })

  Map.of_pairs([
    ("customers", Table.new(["id", "name", "region"], customer_rows)),
    ("orders", Table.new(["order", "customer", "total", "status"], order_rows)),
  ])
}

// Exports each customer's last order, out of those in the dearer half.
fn last_orders(orders: Size) -> Pipeline {
  Pipeline {
    from: "orders",
    steps: [
      at_least("total", orders / 2),
      join("customers", "customer", "id"),
      :overwrite(Overwrite { column: "amount", to: :column("total") }),
      deduplicate("customer", :last),
      :rename("name", "buyer"),
      :select(["order", "buyer", "region", "amount", "status"]),
    ],
  }
}

fn ask(
  sources: Tables,
  pipeline: Pipeline,
  expected: [(Text, Value)],
  rounding: Rounding = Rounding(),
) -> Answer {
  started = Clock.monotonic()
  answer = whynot.explain(sources, pipeline, Map.of_pairs(copy expected), rounding)
  Console.print("{expected} took {(Clock.monotonic() - started).ms()} ms")
  answer
}

fn main() {
  orders = Size(Env.args().first()?.to_int() else 200_000)
  sources = shop(orders)
  pipeline = last_orders(orders)
  var keeping_first = copy pipeline
  keeping_first.steps[3] = deduplicate("customer", :first)
  var by_list = copy pipeline
  listed = List.filled_by(orders / 2, at => int(orders / 2 + at))
  by_list.steps[0] = filter("order", :one_of(listed))
  cancelled = ("status", Value.text("cancelled"))
  in_north = ("region", Value.text("North"))
  by_1000: Rounding = Map.of_pairs([("total", int(1000))])

  results = [
    ask(sources, pipeline, [in_north]) is :present(rows) and rows.size == orders / 20,
    ask(sources, pipeline, [("buyer", :text("Nobody"))]) is :no_source(_),
    ask(sources, pipeline, [("order", int(1)), in_north]) is :partial_matches(_),
    // Each cancelled order gives a different bound to try, and none of them works.
    ask(sources, pipeline, [cancelled]) is :lost(none_work)
      and none_work.losses.size == orders / 2
      and none_work.suggestions.is_empty(),
    ask(sources, by_list, [cancelled]) is :lost(unlisted) and unlisted.suggestions.is_empty(),
    ask(sources, keeping_first, [cancelled, in_north]) is :lost(one_works)
      and one_works.suggestions is [only]
      and (only.expected_rows, only.other_rows, only.displaced_rows) == (1, 1, 2),
    ask(sources, keeping_first, [cancelled, in_north], by_1000) is :lost(rounded)
      and rounded.suggestions is [wider]
      and (wider.expected_rows, wider.other_rows, wider.displaced_rows) == (500, 500, 1000),
  ]
  for at, is_right in results { check_answer("results[{at}]", is_right) }
}
