requested,AccessShare,RowShare,RowExclusive,ShareUpdateExclusive,Share,ShareRowExclusive,Exclusive,AccessExclusive
AccessShare,-,-,-,-,-,-,-,X
RowShare,-,-,-,-,-,-,X,X
RowExclusive,-,-,-,-,X,X,X,X
ShareUpdateExclusive,-,-,-,X,X,X,X,X
Share,-,-,X,X,-,X,X,X
ShareRowExclusive,-,-,X,X,X,X,X,X
Exclusive,-,X,X,X,X,X,X,X
AccessExclusive,X,X,X,X,X,X,X,X
