Members at the end of 2026-09-01
Member    Standing         Cable  Ownership    Vote     To cure  Upcoming  Credit
Atlantic  good             yes         0.45  52.94%        0.00      0.00    0.00
Boreal    good             yes         0.28  32.94%        0.00      0.00    0.00
Coral     votes suspended  yes         0.15       -  120,841.64      0.00    0.00
Delta     good             yes         0.12  14.12%        0.00      0.00    0.00
Eastlink  forfeited        no             0       -           -      0.00    0.00

Overdue
Member    Owed to        Principal  Interest
Coral     (consortium)   20,000.00    359.45
Coral     Boreal        100,000.00    482.19
Eastlink  (consortium)        0.00    210.41

Notices
Member    Sanction             Served      Starts
Coral     suspension of votes  2026-08-03  2026-08-19
Coral     suspension of use    2026-08-24  2026-09-24
Eastlink  suspension of votes  2026-02-09  2026-02-25
Eastlink  suspension of use    2026-03-02  2026-04-02
Eastlink  forfeiture           2026-04-06  2026-06-06

Repayments of cover
Date        From   To        Principal  Interest
2026-08-20  Delta  Atlantic  90,000.00  3,649.31
2026-08-20  Delta  Coral     30,000.00  1,216.43

Forfeited ownership
Date        From      To        Share  Advance settled
2026-06-06  Eastlink  Atlantic   0.05        50,000.00
2026-06-06  Eastlink  Boreal     0.03        30,000.00
