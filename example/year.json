{
  "currency": "EUR",
  "parent": "Holding",
  "rates": { "USD": 0.92, "INR": 0.011, "JPY": 0.0061 },
  "companies": [
    { "name": "Holding", "sales": ["9000000 EUR"], "costs": [{ "amount": "2500000 EUR" }] },
    {
      "name": "Hosting",
      "range": { "on": "costs", "low": 5, "high": 8 },
      "costs": [{ "amount": "1300000 USD" }, { "amount": "2000000 USD", "passed_through": true }]
    },
    {
      "name": "Platform",
      "range": { "on": "costs", "low": 10, "high": 14 },
      "costs": [{ "amount": "90000000 INR" }]
    },
    {
      "name": "Support",
      "range": { "on": "costs", "low": 3, "high": 9 },
      "costs": [{ "amount": "400000 EUR" }]
    },
    {
      "name": "Japan",
      "currency": "JPY",
      "range": { "on": "sales", "low": 2, "high": 4 },
      "sales": ["300000000 JPY"],
      "costs": [{ "amount": "60000000 JPY" }]
    }
  ],
  "invoices": [
    { "id": "H-1", "seller": "Hosting", "buyer": "Platform", "amount": "1500000 USD" },
    { "id": "H-2", "seller": "Hosting", "buyer": "Platform", "amount": "1500000 USD" },
    { "id": "H-3", "seller": "Hosting", "buyer": "Support", "amount": "100000 USD" },
    { "id": "P-1", "seller": "Platform", "buyer": "Hosting", "amount": "200000 EUR" },
    { "id": "P-2", "seller": "Platform", "buyer": "Holding", "amount": "2400000 EUR" },
    { "id": "P-3", "seller": "Platform", "buyer": "Japan", "amount": "220000000 JPY" },
    { "id": "S-1", "seller": "Support", "buyer": "Holding", "amount": "530000 EUR" }
  ]
}
