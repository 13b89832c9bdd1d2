size,sockets,cores,memory_mib,disk_gib
small,1,2,8192,20
large,1,16,65536,200
huge,2,64,262144,800
