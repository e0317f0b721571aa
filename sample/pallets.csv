pallet,entry,spot,arrives,leaves
Salt,NS,B2,,
Sugar,NS,B3,,2027-01-14 10:00
Flour,NS,B4,,2027-01-12 09:00
Rice,NS,C2,,2027-01-11 14:00
Soap,NS,C3,,2027-01-15 09:00
Jars,4-way,D2,,2027-01-13 08:00
Lids,4-way,D3,,2027-01-13 08:00
Paper,NS,F2,,
Cups,NS,F3,,2027-01-15 09:00
Beans,NS,G2,,2027-01-12 09:00
Oats,4-way,H2,,2027-01-14 10:00
Corn,NS,H3,,2027-01-11 09:30
Tins,NS,J2,,
Bags,NS,J3,,
Tea,NS,B8,,2027-01-12 15:00
Oil,4-way,C8,,2027-01-11 09:30
Nuts,NS,F8,,2027-01-13 08:00
Wine,NS,G8,,2027-01-15 09:00
Milk,NS,I8,,2027-01-11 14:00
Cocoa,2-way,,2027-01-11 08:00,2027-01-14 10:00
Pasta,2-way,,2027-01-11 08:00,2027-01-12 15:00
Honey,4-way,,2027-01-11 08:00,2027-01-15 09:00
Juice,2-way,,2027-01-11 11:00,2027-01-13 08:00
Wax,4-way,,2027-01-11 11:00,
Figs,2-way,,2027-01-12 11:00,2027-01-15 09:00
Yeast,2-way,,2027-01-12 11:00,2027-01-14 10:00
Foil,4-way,,2027-01-13 13:00,
Malt,2-way,,2027-01-13 13:00,2027-01-15 09:00
