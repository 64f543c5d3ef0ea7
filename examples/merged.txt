# Line A, which has lost message 3.
1 0 snapshot more
2 0 add 1 buy 100 10 end
4 1500000 fill 1 100 4 end
# Line B, 2 ms behind.
1 0 snapshot more
2 0 add 1 buy 100 10 end
3 1000000 add 2 sell 100.5 20 end
4 1500000 fill 1 100 4 end
