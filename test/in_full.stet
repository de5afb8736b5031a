// Asks in full about large exports, in the ways that would be slow if each route or each set needed
// a run of its own. An argument sets the number of customers, which is a multiple of 1,000.

import whynot { Pipeline, Record, Report, Rounding, Step, Table, Tables, Value, int }
import ./checking { check_answer, report_of }
import ./measuring { check_limit, cpu_ms }
import ./writing { at_least, deduplicate, filter, join }

// Each customer has three orders. Two neighbors share a home, and the second has the higher score.
fn shop(size: Size) -> Tables {
  customers: List<List<Value>> = List.filled_by(size, id => {
    [id, id % 1000, id % 5, id, id * 7919 % size, id / 2, id % 2].map(cell => int(cell))
  })

  orders: List<List<Value>> = List.filled_by(3 * size, at => [int(at), int(at / 3), int(0)])
  Map.of_pairs([
    ("customers", Table.new(["id", "spend", "region", "score", "age", "home", "side"], customers)),
    ("orders", Table.new(["order", "customer", "account"], orders)),
  ])
}

// The time limit is for each 100,000 customers. A run for each route or set would take hours.
fn ask(
  what: Str,
  sources: Tables,
  steps: [Step],
  column: Str,
  value: Int,
  seconds: Int = 30,
  rounding: Rounding = Rounding(),
) -> Report {
  expected: Record = Map.of_pairs([(column, int(value))])
  started = cpu_ms()
  answer =
    whynot.explain_in_full(sources, Pipeline { from: "customers", steps }, expected, rounding)
  ms = cpu_ms() - started
  Console.print("{what} took {ms} ms")
  check_limit(what, ms, sources["customers"].rows.size * seconds / 100, "ms")
  report_of(answer)
}

fn count_routes(report: Report, steps: [Size]) -> Int {
  routes = report.routes else panic("it was asked in full")
  routes.count(route => route.reaches_output and route.obstacles.map(loss => loss.step) == steps)
}

fn offers(report: Report, steps: [Step], counts: (Int, Int, Int)) -> Bool {
  report.change_set is some(set)
    and set.replacements.map(one => one.replacement) == steps
    and (Int(set.expected_rows), Int(set.other_rows), Int(set.displaced_rows)) == counts
}

fn not_region_1() -> Step { filter("region", :not_equals(int(1))) }

fn any_region() -> Step { filter("region", :none_of([])) }

fn many_routes(sources: Tables, size: Size) {
  steps = [
    at_least("spend", 998),
    join("orders", "id", "customer"),
    deduplicate("id", :last),
    not_region_1(),
  ]
  report = ask("many routes", sources, steps, "region", 1, seconds: 10)
  is_right = report.losses.size == size / 5
    and report.routes?.size == 3 * size / 5
    and count_routes(report, [0, 2, 3]) == 2 * size / 5
    and count_routes(report, [0, 3]) == size / 5
    and offers(report, [at_least("spend", 996), any_region()], (size / 1000, size / 1000, 0))
  check_answer("many routes", is_right)
}

// Customer 0 has every order, so each of her routes has all of the others as rivals.
fn one_loss_with_many_routes(sources: Tables, size: Size) {
  steps = [
    filter("id", :equals(int(1))),
    join("orders", "id", "account"),
    deduplicate("customer", :last),
    deduplicate("id", :first),
  ]
  report = ask("one loss with many routes", sources, steps, "id", 0)
  is_right =
    count_routes(report, [0, 2, 3]) == 2 * size - 2 and count_routes(report, [0, 3]) == size - 1
  check_answer("one loss with many routes", is_right)
}

fn many_rivals_for_one_key(sources: Tables, size: Size) {
  steps = [not_region_1(), deduplicate("side", :last), deduplicate("region", :first)]
  report = ask("many rivals for one key", sources, steps, "region", 1)
  check_answer("many rivals for one key", count_routes(report, [0, 1]) == size / 5)
}

// Every route has a bound of its own, at the second filter.
fn sets_that_share_a_change(sources: Tables, size: Size) {
  steps = [not_region_1(), at_least("score", size - 2), join("orders", "id", "customer")]
  report = ask("sets that share a change", sources, steps, "region", 1)
  is_right = offers(report, [any_region(), at_least("score", size - 4)], (3, 3, 0))
  check_answer("sets that share a change", is_right)
}

fn a_rounded_set(sources: Tables, size: Size) {
  steps = [not_region_1(), at_least("score", size - 2), join("orders", "id", "customer")]
  by_1000: Rounding = Map.of_pairs([("score", int(1000))])
  report = ask("a rounded set", sources, steps, "region", 1, rounding: by_1000)
  is_right = offers(report, [any_region(), at_least("score", size - 1000)], (600, 2394, 0))
  check_answer("a rounded set", is_right)
}

// Every route has an exception of its own, and they tie until the last filter.
fn sets_that_tie(sources: Tables, size: Size) {
  blocked = List.filled_by(size / 5, at => int(5 * at + 1))
  steps = [filter("id", :none_of(blocked)), filter("side", :one_of([])), at_least("score", size)]
  report = ask("sets that tie", sources, steps, "region", 1)
  is_right = report.change_set is some(set)
    and set.replacements[2].replacement == at_least("score", size - 4)
  check_answer("sets that tie", is_right)
}

// Any bound that admits a customer admits her neighbor too, who then replaces her.
fn sets_that_all_fail(sources: Tables, size: Size) {
  bound = at_least("score", size)
  neither = filter("side", :above(int(1)))
  for filters in [[bound, neither], [neither, bound]] {
    steps = copy filters[..] + [deduplicate("home", :last), join("orders", "id", "customer")]
    report = ask("sets that all fail", sources, steps, "side", 0)
    check_answer("sets that all fail", report.no_change == :lost_as_duplicate)
  }
}

// The loosest set would join every customer to every order, but the tightest works.
fn a_small_set_is_cheap_to_find(sources: Tables, size: Size) {
  everyone: List<List<Value>> = List.filled_by(size, id => {
    [int(id), int(0), int(if id == 0 or id == size - 1 { 1 } else { 0 })]
  })

  var with_accounts = copy sources
  with_accounts["customers"] = Table.new(["id", "holder", "region"], everyone)
  steps = [not_region_1(), at_least("id", size), join("orders", "holder", "account")]
  report = ask("a small set", with_accounts, steps, "region", 1)
  is_right = offers(report, [any_region(), at_least("id", size - 1)], (3 * size, 0, 0))
  check_answer("a small set", is_right)
}

fn main() {
  size = Size(Env.args().first()?.to_int() else 100_000)
  sources = shop(size)
  many_routes(sources, size)
  one_loss_with_many_routes(sources, size)
  many_rivals_for_one_key(sources, size)
  sets_that_share_a_change(sources, size)
  a_rounded_set(sources, size)
  sets_that_tie(sources, size)
  sets_that_all_fail(sources, size)
  a_small_set_is_cheap_to_find(sources, size)
}
