Seller    Buyer       Correction    In EUR  For
Holding   Platform  3,000.00 EUR  3,000.00  recharge
Hosting   Holding     600.00 EUR    600.00  recharge, invoice R-1
Platform  Holding   3,000.00 EUR  3,000.00  invoice P-1

Recharged by  To        Due in EUR  Billed in EUR
Holding       Platform    3,000.00           0.00
Hosting       Holding     3,000.00       2,400.00

Company   Range                Profit before     Margin  After others  Profit after    Margin
Holding   parent                    3,200.00   45.7143%      26.0000%      2,600.00  26.0000%
Hosting   5% to 5% on costs          -500.00  -25.0000%       5.0000%        100.00   5.0000%
Platform  10% to 10% on costs         200.00          -    -140.0000%        200.00  10.0000%
Support   10% to 10% on costs         200.00   10.0000%      10.0000%        200.00  10.0000%
