// The tables that the example tests share.

import whynot { Table, Tables }

pub fn shop() -> Tables {
  customers = """
    id,name,age,city,email
    1,Ann,17,Leeds,home@example.com
    2,Bo,34,York,bo@example.com
    3,Cy,16,Leeds,
    4,Di,,Hull,home@example.com
    5,Ed,52,,
    """
  orders = """
    order,customer,total
    10,1,25
    11,2,5
    12,2,80
    13,9,40
    14,,15
    """
  Map.of_pairs([
    ("customers", Table.from_csv(customers, numbers: ["id", "age"])),
    ("orders", Table.from_csv(orders, numbers: ["order", "customer", "total"])),
    ("cities", Table.from_csv("city,region\nLeeds,West\nYork,North\nWhitby,Coast\n")),
    ("opted_out", Table.from_csv("email\nbo@example.com\n")),
  ])
}
