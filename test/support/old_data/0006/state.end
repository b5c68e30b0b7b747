
2616217438 21823 37 2 5125
