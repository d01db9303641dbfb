{
  "history": [
    {"name": "create_invoices", "sql": "CREATE TABLE invoices (id int, total real)"}
  ]
}
