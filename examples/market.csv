name,size,unpack_ms,needed_ms
hud,10MB,0,0
hero,40MB,0,0
docks,30MB,0,600
crowd,50MB,0,700
market,10MB,0,1000
storm,20MB,0,950
music,10MB,0,9000
