District,Occupation,Workers
Ashford Vale,Retail,412
Ashford Vale,Health care,388
Ashford Vale,Teaching,241
Ashford Vale,Building,176
Ashford Vale,Transport,134
Ashford Vale,Farming,58
Ashford Vale,Fishing,0
Ashford Vale,Mining,12
Bramley,Retail,655
Bramley,Health care,530
Bramley,Teachng,318
Bramley,Building,249
Bramley,Transport,201
Bramley,Farming,14
Bramley,Fishing,0
Bramley,Mining,3
Carrick Bay,Retail,298
Carrick Bay,Health care,214
Carrick Bay,Teaching,132
Carrick Bay,Building,118
Carrick Bay,Transport,96
Carrick Bay,Farming,27
Carrick Bay,Fishing,143
Carrick Bay,Mining,0
Dunmoor,Retail,187
Dunmoor,Health care,142
Dunmoor,Teaching,88
Dunmoor,Building,104
Dunmoor,Transport,61
Dunmoor,Farming,212
Dunmoor,Fishing,2
Dunmoor,Mining,76
Eastgate,Retail,904
Eastgate,Health care,812
Eastgate,Teaching,476
Eastgate,Building,305
Eastgate,Transport,388
Eastgate,Farming,4
Eastgate,Fishing,9
Eastgate,Mining,7
Fellside,Retail,96
Fellside,Healthcare,71
Fellside,Teaching,44
Fellside,Building,52
Fellside,Transport,23
Fellside,Farming,168
Fellside,Fishing,6
Fellside,Mining,31
Harbour Quay,Retail,521
Harbour Quay,Health care,347
Harbour Quay,Teaching,190
Harbour Quay,Building,163
Harbor Quay,Transport,274
Harbour Quay,Farming,8
Harbour Quay,Fishing,87
Harbour Quay,Mining,0
Old Town,Retail,738
Old Town,Health care,604
Old Town,Teaching,397
Old Town,Building,142
Old Town,Transport,159
Old Town,Farming,11
Old Town,Fishing,5
Old Town,Mining,2
Skerry Isles,Retail,21
Skerry Isles,Health care,13
Skerry Isles,Teaching,4
Skerry Isles,Building,9
Skerry Isles,Transport,6
Skerry Isles,Farming,19
Skerry Isles,Fishing,38
Skerry Isles,Mining,0
