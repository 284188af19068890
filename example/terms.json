{
  "products": [
    {"name": "Office", "found_by": [{"name": "Acme Office*", "publisher": "Acme"}],
     "components": [{"product": "Write"}, {"product": "Sheet"}]},
    {"name": "Write", "found_by": [{"id": "com.acme.write"}]},
    {"name": "Sheet", "found_by": [{"id": "com.acme.sheet"}]},
    {"name": "Draw"}
  ],
  "licenses": [
    {"id": "PO-17", "product": "Office", "quantity": 2, "version": "16", "downgrade_to": "14"},
    {"id": "PO-22", "product": "Draw", "quantity": 5, "version": "any", "expires": "2027-06-30"}
  ]
}
