number,customer,date,amount,iban
F2026-0121,"Forn Gràcia, S.L.",2026-11-03,242.00,
F2026-0122,Bar Sol,2026-11-10,363.00,
F2026-0123,"Forn Gràcia, S.L.",2026-11-17,121.00,
F2026-0124,"Forn Gràcia, S.L.",2026-11-24,96.80,
F2026-0125,Escola El Til·ler SCCL,2026-12-01,1210.00,ES91 2100 0418 4502 0005 1332
F2026-0126,Bar Sol,2026-12-01,84.70,
F2026-0127,Llibreria Pròleg,2026-12-09,60.50,
F2026-0128,Llibreria Pròleg,2026-12-16,60.50,
F2026-0129,Escola El Til·ler SCCL,2026-12-18,302.50,
F2026-0130,Taller Vila,2026-12-21,175.45,
R2026-0007,Bar Sol,2026-12-22,-36.30,
