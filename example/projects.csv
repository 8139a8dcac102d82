program,project,name
Roads,RING,Riyadh ring road
Roads,WADI,Wadi Hanifah bridge
Digital,PERMIT,بوابة التصاريح
Digital,DATA,Dammam data center
Digital,ARCHIVE,Records archive
