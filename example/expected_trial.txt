Buses: 4
Bus  kV   Island  Name    Points
B1   400  I1      Dam     n1 n2
B2   400  I1      Border  n3 s1
B3   110  I1      Town    s2 s3
B4   110  I1      Quarry  s4

Lines and transformers: 3
Id         Class             From  To  Name
feeder     ACLineSegment     B3    B4  Town to quarry
step_down  PowerTransformer  B2    B3  Town 400/110
tie        ACLineSegment     B1    B2  Dam to border

Dangling equipment: 1
Id      Class          Reason                 Name
feeder  ACLineSegment  nothing else is at s4  Town to quarry

Unsupplied islands: none

Set closed: feeder_breaker
Verdict: clean
