name,size,unpack_ms,needed_ms
shaders,18MB,260,0
hero,36MB,180,0
docks terrain,64MB,240,0
docks textures,90MB,200,900
ambient audio,22MB,60,1400
crowd animations,28MB,900,2000
market props,40MB,700,2400
navigation mesh,12MB,650,2700
market textures,84MB,220,4200
lighthouse,110MB,520,5200
storm cinematic,120MB,480,5700
ocean simulation,96MB,560,6100
kraken,70MB,300,8200
kraken roar,6MB,40,7000
boss music,30MB,80,9000
wreck textures,74MB,160,10500
