0 HEAD
0 @I1@ INDI
1 NAME Ann /Reid/
1 FAMC @F1@
2 PEDI foster
0 @I2@ INDI
1 NAME Tom /Reid/
0 @I3@ INDI
1 NAME Ian /MacFarlane/
0 @F1@ FAM
1 HUSB @I2@
1 HUSB @I3@
0 TRLR
