
2256854913 3204 14 2 2013
