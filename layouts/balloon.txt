# A balloon loop, which sends a train back along the stem that it came by.
buffer stop
track stem north bend south
turnout fork

join stop.1  stem.1  A-A
join stem.2  fork.1  A-A
join fork.2  north.1 A-A
join north.2 bend.1  A-A
join bend.2  south.1 A-A
join south.2 fork.3  A-B
