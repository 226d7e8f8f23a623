:20:GENER2027
:25:ES7921000813610123456789
:28C:1/1
:60F:C270103EUR5000,00
:61:2701040104C459,80NTRFNONREF//B0001
:86:TRANSFERENCIA DE FORN GRACIA SL PAGAMENT DE LES FACTURES F2026-01
21/23/24 GRACIES
:61:2701050105C411,40NTRFNONREF//B0002
:86:TRANSFERENCIA DE BAR SOL
:61:2701050105C600,00NTRFNONREF//B0003
:86:166?00TRANSFERENCIA?20PRIMER TERMINI FACTURA N. 1?2125?31ES912100
0418450200051332?32AFA ESCOLA
:61:2701070107D89,90NDDTNONREF//B0004
:86:REBUT LLUM
:61:2701070107C60,50NTRFNONREF//B0005
:86:/NAME/LLIBRERIA PROLEG/REMI/PAGAMENT
:61:2701080108C125,00NTRFNONREF//B0006
:86:FORN GRACIA FRA F2026-0119
:61:2701080108C175,45NTRFNONREF//B0007
:86:INGRES JOAN PUIG
:62F:C270108EUR6742,25
-
