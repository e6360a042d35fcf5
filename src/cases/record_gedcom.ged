0 HEAD
0 @I1@ INDI
1 NAME Ann /Reid/
1 BIRT
2 DATE Whitsun 1980
0 @I2@ INDI
1 NAME Hugh /Reid/
0 @I3@ INDI
1 NAME Kate /Weaver/
0 @I4@ INDI
1 NAME Flora /MacFarlane/
0 @F1@ FAM
1 HUSB @I2@
1 WIFE @I3@
1 CHIL @I1@
0 @F2@ FAM
1 WIFE @I4@
1 CHIL @I2@
0 TRLR
