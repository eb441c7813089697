name,size,unpack_ms,needed_ms,after
boss music,100MB,50,5000,
shaders,10MB,100,4000,
skin,20MB,40,3000,shaders
terrain,50MB,100,500,
hero,30MB,60,0,skin
