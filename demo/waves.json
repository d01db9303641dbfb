{
  "steps": [
    {"name": "create_invoices",
     "up": "CREATE TABLE invoices (id int, total real)",
     "down": "DROP TABLE invoices"},
    {"name": "add_cents",
     "up": "ALTER TABLE invoices ADD cents int",
     "down": "ALTER TABLE invoices DROP cents"},
    {"name": "drop_total",
     "up": "ALTER TABLE invoices DROP total",
     "irreversible": true},
    {"name": "add_number",
     "up": "ALTER TABLE invoices ADD number text",
     "down": "ALTER TABLE invoices DROP number"},
    {"name": "unique_number",
     "up": "CREATE UNIQUE INDEX by_number ON invoices (number)",
     "down": "DROP INDEX by_number"}
  ],
  "servers": [
    {"name": "east", "slots": 2, "customers": ["acme", "birch", "cobalt", "delta"]},
    {"name": "west", "slots": 1, "customers": ["ember", "fjord", "grove"]}
  ],
  "waves": [
    {"name": "canaries", "customers": ["fjord", "cobalt"], "may_miss": 0}
  ]
}
