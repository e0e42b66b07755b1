Seller    Buyer     Correction  In EUR  For
Hosting   Platform  150.00 USD  120.00  invoice H-1
Platform  Holding   100.00 EUR  100.00  invoice P-1
Holding   Shop      -40.00 EUR  -40.00  balancing Shop

Company   Range                Profit before     Margin  After others  Profit after    Margin
Holding   parent                    2,500.00   50.0000%      47.5806%      2,360.00  47.5806%
Hosting   5% to 8% on costs           -80.00  -10.0000%     -10.0000%         40.00   5.0000%
Platform  10% to 14% on costs         220.00   11.7021%       5.0000%        200.00  10.0000%
Shop      2% to 4% on sales             0.00    0.0000%       0.0000%         40.00   2.0000%
