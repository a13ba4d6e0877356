# An oval with a passing siding. Nothing here turns a train around.
turnout east west
track main siding curve1 back curve2

join west.2   main.1   A-A
join main.2   east.2   A-B
join west.3   siding.1 A-A
join siding.2 east.3   A-B
join east.1   curve1.1 B-A
join curve1.2 back.1   A-A
join back.2   curve2.1 A-A
join curve2.2 west.1   A-A
