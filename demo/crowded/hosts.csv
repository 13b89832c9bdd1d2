host,cluster,cores,memory_mib,disk_gib,reserve_percent
w1,west,48+48,196608+196608,4000,10
w2,west,48+48,196608+196608,4000,10
w3,west,48+48,196608+196608,4000,10
