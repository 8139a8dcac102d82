project,change,package,month,amount,status,approved_on
RING,CO-1,1.2,2027-01,1000000,approved,2026-12-10
WADI,CO-1,2,2027-01,1000000,pending,
WADI,CO-1,2,2027-02,2000000,pending,
DATA,CO-1,1,2027-02,750000,rejected,
