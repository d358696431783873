check by_sector: loans[country = none] = sum(loans[country = none] over sector)
check by_country: loans[sector = none] = sum(loans[sector = none] over country)
