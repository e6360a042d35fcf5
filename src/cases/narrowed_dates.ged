0 HEAD
0 @I1@ INDI
1 NAME Ann /Reid/
1 BIRT
2 DATE ABT 1968
1 CHR
2 DATE 1868
1 BAPM
2 DATE 3 MAR 1969
0 @I2@ INDI
1 NAME Tom /Reid/
0 @I3@ INDI
1 NAME Ian /MacFarlane/
1 DEAT
2 DATE AFT FEB 1970
1 BURI
2 DATE BEF 1 MAR 1980
0 @F1@ FAM
1 HUSB @I2@
1 HUSB @I3@
1 CHIL @I1@
0 TRLR
