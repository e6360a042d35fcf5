0 HEAD
0 @I1@ INDI
1 NAME Ann /Reid/
0 @I3@ INDI
1 NAME Una /MacFarlane/
0 @F1@ FAM
1 WIFE @I1@
1 WIFE @I3@
1 MARR Y
1 DIV Y
0 TRLR
