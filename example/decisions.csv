date,source,payment,document,amount
2027-01-07,example/january.sta:15,60.50,F2026-0128,60.50
2027-01-08,example/january.sta:19,175.45,F2026-0130,175.45
