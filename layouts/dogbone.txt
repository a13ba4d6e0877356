# A dogbone: one long oval, squeezed so that its two sides run together. The crossover between
# them turns a train around, by way of either end.
turnout upper lower
track west1 west2 west3 east1 east2 east3

join upper.3 lower.3 A-B

join upper.1 west1.1 A-A
join west1.2 west2.1 A-A
join west2.2 west3.1 A-A
join west3.2 lower.2 A-A

join lower.1 east1.1 A-A
join east1.2 east2.1 A-A
join east2.2 east3.1 A-A
join east3.2 upper.2 A-A
