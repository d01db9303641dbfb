{
  "history": [
    {"name": "create_invoices", "sql": "CREATE TABLE invoices (id int, total real)"},
    {"name": "add_cents", "sql": "ALTER TABLE invoices ADD cents int"},
    {"name": "drop_total", "sql": "ALTER TABLE invoices DROP total"},
    {"name": "add_number", "sql": "ALTER TABLE invoices ADD number text"},
    {"name": "unique_number", "sql": "CREATE UNIQUE INDEX by_number ON invoices (number)"}
  ]
}
