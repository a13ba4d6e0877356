# A balloon loop with two staging tracks side by side in it. One section on the lead does for both.
turnout fork in out
track stem lead1 lead2 near1 near2 near3 far1 far2 far3
buffer stop

join stop.1  stem.1  A-A
join stem.2  fork.1  A-A
join fork.2  lead1.1 A-A
join lead1.2 lead2.1 A-A
join lead2.2 in.1    A-A

join in.2    near1.1 A-A
join near1.2 near2.1 A-A
join near2.2 near3.1 A-A
join near3.2 out.2   A-B

join in.3   far1.1 A-A
join far1.2 far2.1 A-A
join far2.2 far3.1 A-A
join far3.2 out.3  A-B

join out.1 fork.3 A-A
