SALE OF BRAZILIAN SOYBEANS IN BULK
Contract: S-2701
Buyer: Golden Mills Ltd

Shipment: February
Quantity: 5,000 MT
Market month: March 2027
Premium: +85 c/bu
Fix by: 29 Jan 2027
Price: [to be fixed at the buyer's call, against CBOT March
  plus 85 c/bu], FOB Santos, less 0.5% if loaded after the 20th.
Open tonnage: 5,000 MT
Average price: -

Demurrage as per charter party. Arbitration in London.
