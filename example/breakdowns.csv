item,sector,country,value
loans,,,100
loans,firms,,60
loans,homes,,40
loans,,DE,70
loans,,FR,20
