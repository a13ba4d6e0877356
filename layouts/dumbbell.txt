# A main line with a balloon loop at each end. The train fits in each loop, and can't reach from one
# to the other, so they can share a reverser.
turnout west east
track main w1 w2 e1 e2

join west.1 main.1 A-A
join main.2 east.1 A-A

join west.2 w1.1   A-A
join w1.2   w2.1   A-A
join w2.2   west.3 A-B

join east.2 e1.1   A-A
join e1.2   e2.1   A-A
join e2.2   east.3 A-B

length 25 west east
length 400 main
length 90 w1 w2 e1 e2
train 150
