# A wye: three turnouts in a triangle, with a tail to turn engines on.
turnout west east apex
track main west-leg east-leg1 east-leg2 tail
buffer stop

join west.2      main.1      A-A
join main.2      east.2      A-B
join west.3      west-leg.1  A-A
join west-leg.2  apex.2      A-B
join east.3      east-leg1.1 A-A
join east-leg1.2 east-leg2.1 A-A
join east-leg2.2 apex.3      A-B
join apex.1      tail.1      B-A
join tail.2      stop.1      A-A
