:20:FEBRER2027
:25:ES7921000813610123456789
:28C:2/1
:60F:C270108EUR6742,25
:61:2702020202C610,00NTRFNONREF//B0008
:86:ESCOLA EL TILLER SEGON TERMINI F2026-0125
:61:2702030203C60,50NTRFNONREF//B0009
:86:/NAME/LLIBRERIA PROLEG/REMI/PAGAMENT
:62F:C270203EUR7412,75
-
