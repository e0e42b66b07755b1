{
  "currency": "EUR",
  "parent": "Holding",
  "rates": { "USD": 0.8 },
  "companies": [
    { "name": "Holding", "sales": ["5000 EUR"] },
    {
      "name": "Hosting",
      "range": { "on": "costs", "low": 5, "high": 8 },
      "costs": [{ "amount": "1000 USD" }, { "amount": "500 USD", "passed_through": true }]
    },
    {
      "name": "Platform",
      "range": { "on": "costs", "low": 10, "high": 14 },
      "costs": [{ "amount": "1160 EUR" }]
    },
    {
      "name": "Shop",
      "range": { "on": "sales", "low": 2, "high": 4 },
      "sales": ["2000 EUR"],
      "costs": [{ "amount": "2000 EUR" }]
    }
  ],
  "invoices": [
    { "id": "H-1", "seller": "Hosting", "buyer": "Platform", "amount": "1400 USD" },
    { "id": "P-1", "seller": "Platform", "buyer": "Holding", "amount": "2500 EUR" }
  ]
}
