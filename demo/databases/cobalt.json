{
  "history": [
    {"name": "create_invoices", "sql": "CREATE TABLE invoices (id int, total real)"},
    {"name": "add_cents", "sql": "ALTER TABLE invoices ADD cents int"},
    {"name": "drop_total", "sql": "ALTER TABLE invoices DROP total"}
  ]
}
