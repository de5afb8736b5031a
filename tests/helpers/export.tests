// A small export in which customers meet several obstacles, for the tests of asking in full.

import json
import whynot { Condition, Pipeline, Record, Report, Step, Table, Tables }
import ./reports { report_of }
import ./writing { at_least, customers, filter, join, overwrite }

pub fn tables() -> Tables {
  people = """
    id,name,spend,status,email
    1,Ann,250,active,a@x
    2,Bo,80,lapsed,b@x
    3,Cy,90,active,c@x
    4,Di,95,lapsed,b@x
    5,Ed,300,lapsed,e@x
    """
  orders = "order,customer,total\n10,1,150\n11,2,50\n12,2,70\n13,3,80\n14,5,60\n"
  Map.of_pairs([
    ("customers", Table.from_csv(people, numbers: ["id", "spend"])),
    ("orders", Table.from_csv(orders, numbers: ["order", "customer", "total"])),
    ("optout", Table.from_csv("email\nb@x\n")),
  ])
}

// Keeps the customers who spend at least 100, and then takes these steps.
pub fn big_spenders(later: [Step]) -> Pipeline { customers([at_least("spend", 100)] + copy later) }

pub fn active() -> Step { filter("status", :equals(:text("active"))) }

pub fn join_orders() -> Step { join("orders", "id", "customer") }

// Bo meets an obstacle of each of three kinds here.
pub fn mailable() -> List<Step> {
  lapsed = Condition { column: "status", test: :equals(:text("lapsed")) }
  [
    join("optout", "email", "email", :anti),
    overwrite("email", :value(:text("?")), lapsed),
    filter("email", :contains("@")),
    active(),
  ]
}

pub fn in_full(pipeline: Pipeline, expected: Str, sources: Tables = tables()) -> Report {
  report_of(whynot.explain_in_full(sources, pipeline, json.decode<Record>(expected)))
}
