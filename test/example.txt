Earned value report as of 2026-12-31, in SAR

PERFORMANCE
                   Planned         Earned         Actual   CPI   SPI  SPI(t)  Health          Name
Portfolio    58,600,000.00  56,000,000.00  57,180,000.50  0.97  0.95    1.00  STALE
  Roads      51,000,000.00  49,000,000.00  50,180,000.00  0.97  0.96    1.00  healthy
    RING     44,500,000.00  44,500,000.00  44,300,000.00  1.00  1.00    1.00  healthy         Riyadh ring road
      1      44,000,000.00  44,000,000.00  43,800,000.00  1.00  1.00                          Civil works
        1.1  40,000,000.00  40,000,000.00  38,000,000.00  1.05  1.00                          Paving (km)
        1.2   4,000,000.00   4,000,000.00   5,800,000.00  0.68  1.00                          Drainage
      2         500,000.00     500,000.00     500,000.00  1.00  1.00                          Supervision
    WADI      6,500,000.00   4,500,000.00   5,880,000.00  0.76  0.69    0.83  CRITICAL        Wadi Hanifah bridge
      1         500,000.00     500,000.00     480,000.00  1.04  1.00                          Survey
      2       6,000,000.00   4,000,000.00   5,400,000.00  0.74  0.66                          Structure
  Digital     7,600,000.00   7,000,000.00   7,000,000.50  0.99  0.92    1.00  AT RISK, STALE
    PERMIT    1,600,000.00   1,600,000.00   1,550,000.00  1.03  1.00    1.00  STALE           بوابة التصاريح
      1       1,500,000.00   1,500,000.00   1,450,000.00  1.03  1.00                          Software
      2         100,000.00     100,000.00     100,000.00  1.00  1.00                          Training
    DATA      6,000,000.00   5,400,000.00   5,450,000.50  0.99  0.90    0.90  AT RISK         Dammam data center
      1       6,000,000.00   5,400,000.00   5,450,000.50  0.99  0.90                          Fit-out
    ARCHIVE           0.00           0.00           0.00     -     -    1.00  not started     Records archive
      1               0.00           0.00           0.00     -     -                          Scanning

FORECAST
                     Budget      Final cost        Overrun    Unapproved         Due      Finish  Days late
Portfolio    113,600,000.00  116,672,593.52   3,072,593.52  3,000,000.00  2027-03-31  2027-03-31          0
  Roads       99,500,000.00  102,580,000.00   3,080,000.00  3,000,000.00  2027-02-28  2027-02-28          0
    RING      89,000,000.00   88,600,000.00    -400,000.00          0.00  2027-02-28  2027-02-28          0
      1       88,000,000.00   87,600,000.00    -400,000.00          0.00
        1.1   80,000,000.00   76,000,000.00  -4,000,000.00          0.00
        1.2    8,000,000.00   11,600,000.00   3,600,000.00          0.00
      2        1,000,000.00    1,000,000.00           0.00          0.00
    WADI      10,500,000.00   13,980,000.00   3,480,000.00  3,000,000.00  2027-01-31  2027-02-25         25
      1          500,000.00      480,000.00     -20,000.00          0.00
      2       10,000,000.00   13,500,000.00   3,500,000.00  3,000,000.00
  Digital     14,100,000.00   14,092,593.52      -7,406.48          0.00  2027-03-31  2027-03-31          0
    PERMIT     3,200,000.00    3,100,000.00    -100,000.00          0.00  2027-01-31  2027-01-31          0
      1        3,000,000.00    2,900,000.00    -100,000.00          0.00
      2          200,000.00      200,000.00           0.00          0.00
    DATA      10,000,000.00   10,092,593.52      92,593.52          0.00  2027-01-31  2027-02-10         10
      1       10,000,000.00   10,092,593.52      92,593.52          0.00
    ARCHIVE      900,000.00      900,000.00           0.00          0.00  2027-03-31  2027-03-31          0
      1          900,000.00      900,000.00           0.00          0.00

TROUBLED PROJECTS, WORST FIRST
           Health    Final overrun  Days late  Why
1. WADI    CRITICAL   3,480,000.00         25  CPI 0.76; SPI 0.69; SPI(t) 0.83
2. DATA    AT RISK       92,593.52         10  SPI 0.90; SPI(t) 0.90
3. PERMIT  STALE       -100,000.00          0  no recent update for package 1

OVERRUNS HIDDEN INSIDE TOTALS WITH A HEALTHY CPI
          Inside  Total's CPI  Own CPI  Overrun so far  Final overrun  Name
RING 1.2  RING 1         1.00     0.68    1,800,000.00   3,600,000.00  Drainage
WADI      Roads          0.97     0.76    1,380,000.00   3,480,000.00  Wadi Hanifah bridge

PROGRESS CLAIMED BUT NOT EARNED
             Claimed        Earned           Gap  Name
WADI 2  7,500,000.00  4,000,000.00  3,500,000.00  Structure
