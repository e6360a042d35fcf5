0 HEAD
0 @I1@ INDI
1 NAME Ann /Reid/
1 BIRT
2 DATE 1968
2 SOUR Statutory Births
1 CHR
2 DATE 1868
0 @I2@ INDI
1 NAME Ian /MacFarlane/
1 DEAT
2 DATE AFT 1939
1 BURI
2 DATE 1950
0 @I3@ INDI
1 NAME Effie /McFarlane/
1 CHR
2 DATE BEF 1750
1 BURI
2 DATE ABT 1800
0 @F1@ FAM
1 HUSB @I2@
1 WIFE @I3@
1 CHIL @I1@
0 TRLR
