item,period,currency,sector,value,rounding
loans,2026-12-31,EUR,,121000,1000
loans,2026-12-31,EUR,households,70000,1000
loans,2026-12-31,EUR,companies,50000,1000
loans,2026-12-31,GBP,,9000,1000
loans,2026-12-31,GBP,households,9000,1000
loans,2026-12-31,USD,,48000,1000
loans,2026-12-31,USD,households,30000,1000
loans,2026-12-31,USD,companies,15000,1000
