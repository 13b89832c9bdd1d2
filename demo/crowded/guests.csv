guest,host,socket,cores,memory_mib,disk_gib,pinned
gpu-1,w1,0,20,81920,200,yes
web-1,w1,1,4,16384,100,
db-1,w2,0+1,12+12,49152+49152,500,no
web-2,w2,0,10,40960,100,
cache-1,w2,1,14,57344,100,
build-1,w3,0,24,98304,200,
build-2,w3,1,24,98304,200,
