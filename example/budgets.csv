project,package,month,amount
RING,1.1,2026-11,20000000
RING,1.1,2026-12,20000000
RING,1.1,2027-01,20000000
RING,1.1,2027-02,20000000
RING,1.2,2026-12,4000000
RING,1.2,2027-01,3000000
RING,2,2026-11,250000
RING,2,2026-12,250000
RING,2,2027-01,250000
RING,2,2027-02,250000
WADI,1,2026-10,500000
WADI,2,2026-11,2000000
WADI,2,2026-12,4000000
WADI,2,2027-01,4000000
PERMIT,1,2026-10,1500000
PERMIT,1,2027-01,1500000
PERMIT,2,2026-12,100000
PERMIT,2,2027-01,100000
DATA,1,2026-11,3000000
DATA,1,2026-12,3000000
DATA,1,2027-01,4000000
ARCHIVE,1,2027-03,900000
