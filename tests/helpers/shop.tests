// The tables that the example tests share, and short ways to write steps.

import whynot {
  Condition, Deduplicate, Join, JoinKind, Keep, Operand, Overwrite, Pipeline, Step, Table, Tables,
  Test,
}

pub fn shop() -> Tables {
  customers = """
    id,name,age,city,email
    1,Ann,17,Leeds,home@example.com
    2,Bo,34,York,bo@example.com
    3,Cy,16,Leeds,
    4,Di,,Hull,home@example.com
    5,Ed,52,,
    """
  orders = """
    order,customer,total
    10,1,25
    11,2,5
    12,2,80
    13,9,40
    14,,15
    """
  Map.of_pairs([
    ("customers", Table.from_csv(customers, numbers: ["id", "age"])),
    ("orders", Table.from_csv(orders, numbers: ["order", "customer", "total"])),
    ("cities", Table.from_csv("city,region\nLeeds,West\nYork,North\nWhitby,Coast\n")),
    ("opted_out", Table.from_csv("email\nbo@example.com\n")),
  ])
}

pub fn customers(steps: [Step]) -> Pipeline { Pipeline { from: "customers", steps } }

pub fn orders(steps: [Step]) -> Pipeline { Pipeline { from: "orders", steps } }

pub fn filter(column: Str, test: Test) -> Step { :filter(Condition { column, test }) }

pub fn join(table: Str, ours: Str, theirs: Str, kind: JoinKind = :inner) -> Step {
  :join(Join { table, on: [(ours, theirs)], kind })
}

pub fn overwrite(column: Str, to: Operand, when: Condition? = none) -> Step {
  :overwrite(Overwrite { column, to, when })
}

pub fn deduplicate(column: Str, keep: Keep) -> Step {
  :deduplicate(Deduplicate { key: [column], keep })
}
