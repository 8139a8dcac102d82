project,package,date,percent,installed
RING,1.1,2026-11-30,25,10
RING,1.1,2026-12-31,50,20
RING,1.2,2026-12-31,50,
WADI,1,2026-10-28,100,
WADI,2,2026-12-30,75,
PERMIT,1,2026-10-29,50,
PERMIT,2,2026-12-28,10,
DATA,1,2026-12-29,54,
