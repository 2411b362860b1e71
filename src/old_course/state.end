
3259014215 9318 18 2 5022
