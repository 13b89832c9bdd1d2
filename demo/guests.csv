guest,host,socket,cores,memory_mib,disk_gib
web-1,e1,0,20,81920,200
web-2,e1,1,20,81920,200
cache-1,e2,0,4,122880,100
build-1,e2,1,28,8192,100
batch-1,e3,0,8,32768,100
db-1,w1,0+1,8+8,32768+32768,500
db-2,w2,0+1,24+24,98304+98304,500
files-1,n1,0,4,16384,850
