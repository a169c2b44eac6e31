SALE OF BRAZILIAN SOYBEANS IN BULK
Contract: S-2702
Buyer: Golden Mills Ltd
Price: [to be fixed for each shipment], FOB Paranaguá.

Shipment: March
Quantity: 8,000 MT
Market month: March 2027
Premium: +62 c/bu
Fix by: 25 Feb 2027

Shipment: April
Quantity: 8,000 MT
Market month: May 2027
Premium: +20.50 USD/MT
Fix by: 26 Mar 2027

Payment: cash against documents.
