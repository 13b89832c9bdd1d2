host,reason
e3,firmware update
