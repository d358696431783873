check loans_by_sector:
  loans = loans[sector = households] + loans[sector = companies]
