{
  "history": [
    {"name": "create_invoices", "sql": "CREATE TABLE invoices (id int, total real)"},
    {"name": "hotfix_rounding", "sql": "ALTER TABLE invoices ADD rounded real"}
  ]
}
