
1763573279 10993 20 2 4552
