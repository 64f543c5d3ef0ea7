1 0 snapshot more
2 0 add 1 buy 100.25 10 more
3 0 add 2 buy 100 30 more
4 0 add 3 sell 100.5 20 end
# A seller takes the best bid, in an event of two messages.
5 1200 fill 1 100.25 4 more
6 1200 fill 1 100.25 6 end
# An order comes and goes within the slice.
7 1300 add 4 sell 100.25 5 end
8 1400 cancel 4 end
# Message 9 is lost.
10 2500 amend 3 100.5 15 end
11 3000 snapshot more
12 3000 add 2 buy 100 25 more
13 3000 add 3 sell 100.5 15 end
