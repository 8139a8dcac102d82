project,package,date,amount
RING,1.1,2026-11-30,19000000
RING,1.1,2026-12-31,19000000
RING,1.2,2026-12-20,5800000
RING,2,2026-12-31,500000
WADI,1,2026-10-31,480000
WADI,2,2026-12-22,5500000
WADI,2,2026-12-29,-100000
PERMIT,1,2026-10-31,1450000
PERMIT,2,2026-12-31,100000
DATA,1,2026-12-31,5450000.50
