date,event,member,amount,due,defaulter,stage,note
2026-01-05,call,,1000000,2026-02-04,,,first half of the year
2026-01-28,payment,Atlantic,400000,,,,
2026-02-02,payment,Boreal,250000,,,,
2026-02-04,payment,Coral,150000,,,,
2026-02-09,notice,Delta,,,,votes,
2026-02-09,notice,Eastlink,,,,votes,
2026-02-16,cover,Atlantic,90000,,Delta,,
2026-02-16,cover,Coral,30000,,Delta,,
2026-02-16,cover,Atlantic,50000,,Eastlink,,
2026-02-16,cover,Boreal,30000,,Eastlink,,
2026-03-02,notice,Delta,,,,use,
2026-03-02,notice,Eastlink,,,,use,
2026-04-06,notice,Eastlink,,,,forfeiture,
2026-07-01,call,,800000,2026-07-31,,,second half of the year
2026-07-24,payment,Atlantic,360000,,,,
2026-07-30,payment,Boreal,224000,,,,
2026-08-03,notice,Coral,,,,votes,
2026-08-10,cover,Boreal,100000,,Coral,,
2026-08-20,payment,Delta,221602.17,,,,cures its default
2026-08-24,notice,Coral,,,,use,
