Seller    Buyer     Correction  In EUR  For
Hosting   Platform  460.00 EUR  460.00  invoice H-1
Platform  Holding   506.00 EUR  506.00  invoice P-1
Hosting   Holding    40.00 EUR   40.00  balancing Hosting

Waived: 2 corrections smaller than the minimum of 25.00 EUR
Settled with the parent instead, in 1 balancing invoice

Company   Range                Profit before    Margin  After others  Profit after    Margin
Holding   parent                    4,000.00  26.6667%      23.0267%      3,454.00  23.0267%
Hosting   5% to 5% on costs             0.00   0.0000%       0.0000%        500.00   5.0000%
Platform  10% to 10% on costs         920.00  10.0000%       4.7619%        966.00  10.0000%
Support   10% to 10% on costs          48.00  10.0000%      10.0000%         48.00  10.0000%
Training  10% to 10% on costs          32.00  10.0000%      10.0000%         32.00  10.0000%
