// Checks that the words of a full answer don't grow with a later filter's list for every route.

import whynot { Pipeline, Step, Table, Tables, Value, int }
import ./checking { check_answer }
import ./measuring { check_limit, cpu_ms }
import ./writing { at_least, filter }

fn email(id: Int) -> Value { :text("user{id}@example.com") }

// A fifth of the customers are in Hull, and another fifth are on the list.
fn the_list_is_written_twice(size: Size) {
  customers: List<List<Value>> = List.filled_by(size, id => {
    [email(id), int(50), :text(if id % 5 == 0 { "Hull" } else { "York" })]
  })

  sources: Tables = Map.of_pairs([("customers", Table.new(["email", "spend", "town"], customers))])
  listed = List.filled_by(size / 5, at => email(5 * at + 1))
  steps: List<Step> = [at_least("spend", 100), filter("email", :one_of(listed))]
  pipeline = Pipeline { from: "customers", steps }

  started = cpu_ms()
  answer = whynot.explain_in_full(sources, pipeline, Map.of_pairs([("town", :text("Hull"))]))
  answered = cpu_ms()
  words = answer.describe(pipeline)
  check_limit("the words for {size} customers", words.size, 100 * size, "bytes")
  check_limit("writing them", cpu_ms() - answered, answered - started + 200, "ms")
  is_right = words.count(`"user1@example.com"`) == 2
    and words.count("\n      steps[1], as above:\n") == size / 5 - 1
    and answer is :lost(report)
    and report.routes is some(routes)
    and routes.size == size / 5
    and routes.all(route => route.obstacles.map(loss => loss.step) == [0, 1])
    and report.change_set is some(set)
    and set.replacements.map(one => one.replacement)
      == [at_least("spend", 50), filter("email", :one_of(listed + [email(0)]))]
    and (Int(set.expected_rows), Int(set.other_rows), Int(set.displaced_rows)) == (1, size / 5, 0)
  check_answer("{size} customers", is_right)
}

// The short list comes first, so that words which multiply fail before they fill the memory.
fn main() {
  the_list_is_written_twice(5000)
  the_list_is_written_twice(100_000)
}
