
3304588156 14607 35 2 5257
