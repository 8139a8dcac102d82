project,code,parent,name,method,quantity
RING,1,,Civil works,,
RING,1.1,1,Paving (km),units,40
RING,1.2,1,Drainage,percent,
RING,2,,Supervision,effort,
WADI,1,,Survey,0/100,
WADI,2,,Structure,milestones,
PERMIT,1,,Software,percent,
PERMIT,2,,Training,50/50,
DATA,1,,Fit-out,percent,
ARCHIVE,1,,Scanning,percent,
