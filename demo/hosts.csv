host,cluster,cores,memory_mib,disk_gib,reserve_percent
e1,east,32+32,131072+131072,2000,10
e2,east,32+32,131072+131072,2000,10
e3,east,32+32,131072+131072,2000,10
w1,west,48+48,196608+196608,4000,10
w2,west,48+48,196608+196608,4000,10
n1,north,32+32,131072+131072,1000,10
n2,north,32+32,131072+131072,1000,100
