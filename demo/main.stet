// Asks why each of several customers isn't in a mailing list's export.

import whynot { Pipeline, Table }

const customers = """
  id,name,email,spend,town
  1,Ann,ann@example.com,250,Leeds
  2,Bo,bo@example.com,80,York
  3,Cy,cy@example.com,95,York
  4,Di,di@example.com,400,Hull
  5,Ed,home@example.com,120,Leeds
  6,Flo,home@example.com,130,Leeds
  """

const towns = `[{"name": "Leeds", "region": "West"}, {"name": "York", "region": "North"}]`

const mailing_list: Str = embed "mailing_list.json"

fn main() {
  var sources = whynot.Tables()
  sources["customers"] = Table.from_csv(customers, numbers: ["id", "spend"])
  sources["towns"] = Table.from_json(towns)
  pipeline = Pipeline.from_json(mailing_list)

  for name in ["Ann", "Bo", "Di", "Ed", "Zed"] {
    answer = whynot.explain(sources, pipeline, Map.of_pairs([("recipient", :text(name))]))
    Console.print("Where is {name}?\n{answer.describe(pipeline)}\n")
  }
}
