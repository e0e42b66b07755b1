Seller    Buyer          Correction      In EUR  For
Hosting   Platform   500,496.58 USD  460,456.85  2 invoices
Hosting   Support     16,683.22 USD   15,348.56  invoice H-3
Platform  Holding    305,780.09 EUR  305,780.09  invoice P-2
Platform  Japan      28,029,843 JPY  170,982.04  invoice P-3
Platform  Hosting     25,481.67 EUR   25,481.67  invoice P-1
Holding   Japan     -11,939,690 JPY  -72,832.11  balancing Japan

Company   Range                Profit before     Margin  After others  Profit after    Margin
Holding   parent                3,570,000.00   39.6667%      35.7492%  3,191,387.80  35.7492%
Hosting   5% to 8% on costs      -384,000.00  -29.5159%     -30.8699%     66,323.74   5.0000%
Japan     2% to 4% on sales       122,000.00   10.2306%      -4.1075%     23,850.07   2.0000%
Platform  10% to 14% on costs     192,000.00   10.2268%     -11.4830%    233,786.95  10.0000%
Support   3% to 9% on costs        38,000.00    8.8458%       5.0910%     22,651.44   5.0910%

Solved together: Hosting, Platform
