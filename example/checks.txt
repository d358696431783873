check loans_by_sector:
  loans = sum(loans over sector)
