id,date,buyer,month,quantity,price
F-101,2027-01-07,Golden Mills Ltd,March 2027,20 lots,1025.25 c/bu
F-102,2027-01-07,Golden Mills Ltd,March 2027,150000 bu,1031.50 c/bu
F-103,2027-01-07,Golden Mills Ltd,July 2027,500 MT,10.48 USD/bu
