{
  "currency": "EUR",
  "parent": "Holding",
  "companies": [
    { "name": "Holding", "sales": ["10000 EUR"] },
    {
      "name": "Hosting",
      "range": { "on": "costs", "low": 5, "high": 5 },
      "costs": [
        { "amount": "2000 EUR" },
        { "amount": "3000 EUR", "passed_through": true, "on_behalf_of": "Platform", "via": ["Holding"] }
      ]
    },
    { "name": "Platform", "range": { "on": "costs", "low": 10, "high": 10 }, "costs": [{ "amount": "950 EUR" }] },
    { "name": "Support", "range": { "on": "costs", "low": 10, "high": 10 }, "costs": [{ "amount": "950 EUR" }] }
  ],
  "invoices": [
    { "id": "H-1", "seller": "Hosting", "buyer": "Platform", "amount": "1050 EUR" },
    { "id": "H-2", "seller": "Hosting", "buyer": "Support", "amount": "1050 EUR" },
    { "id": "R-1", "seller": "Hosting", "buyer": "Holding", "amount": "2400 EUR", "recharge": true },
    { "id": "P-1", "seller": "Platform", "buyer": "Holding", "amount": "2200 EUR" },
    { "id": "S-1", "seller": "Support", "buyer": "Holding", "amount": "2200 EUR" }
  ]
}
