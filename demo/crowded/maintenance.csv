host,reason
