
4253373743 14111 23 2 4906
