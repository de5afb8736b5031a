{
  "from": "customers",
  "steps": [
    {"filter": {"column": "spend", "test": {"at_least": 100}}},
    {"join": {"table": "towns", "on": [["town", "name"]]}},
    {"deduplicate": {"key": ["email"], "keep": "last"}},
    {"rename": ["name", "recipient"]},
    {"select": ["recipient", "email", "region"]}
  ]
}
