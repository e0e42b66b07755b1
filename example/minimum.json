{
  "currency": "EUR",
  "parent": "Holding",
  "minimum": "25 EUR",
  "companies": [
    { "name": "Holding", "sales": ["15000 EUR"] },
    {
      "name": "Hosting",
      "range": { "on": "costs", "low": 5, "high": 5 },
      "costs": [{ "amount": "10000 EUR" }]
    },
    { "name": "Platform", "range": { "on": "costs", "low": 10, "high": 10 } },
    { "name": "Support", "range": { "on": "costs", "low": 10, "high": 10 } },
    { "name": "Training", "range": { "on": "costs", "low": 10, "high": 10 } }
  ],
  "invoices": [
    { "id": "H-1", "seller": "Hosting", "buyer": "Platform", "amount": "9200 EUR" },
    { "id": "H-2", "seller": "Hosting", "buyer": "Support", "amount": "480 EUR" },
    { "id": "H-3", "seller": "Hosting", "buyer": "Training", "amount": "320 EUR" },
    { "id": "P-1", "seller": "Platform", "buyer": "Holding", "amount": "10120 EUR" },
    { "id": "S-1", "seller": "Support", "buyer": "Holding", "amount": "528 EUR" },
    { "id": "T-1", "seller": "Training", "buyer": "Holding", "amount": "352 EUR" }
  ]
}
