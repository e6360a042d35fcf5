0 HEAD
1 GEDC
2 VERS 5.5.1
2 FORM LINEAGE-LINKED
1 CHAR UTF-8
0 @I1@ INDI
1 NAME Ann /Reid/
1 BIRT
2 DATE Whitsun 1950
1 CHR
2 DATE 11 JUN 1950
0 @I2@ INDI
1 NAME Colin /MacFarlane/
1 BIRT
2 DATE EST 1948
1 DEAT Y
0 @I3@ INDI
1 NAME Peter /McFarlane/
1 DEAT N
0 @I4@ INDI
1 NAME Effie /Spruell/
1 BURI
2 DATE 29 FEB 1699/00
0 @F1@ FAM
1 HUSB @I3@
1 WIFE @I1@
1 MARR
2 DATE 1971
2 SOUR @S1@
1 DIV Y
0 @F2@ FAM
1 HUSB @I2@
1 WIFE @I1@
1 MARR
2 DATE AFT 1980
2 SOUR @S2@
1 DIV N
0 @F3@ FAM
1 WIFE @I4@
1 CHIL @I1@
0 @S1@ SOUR
1 TITL Statutory Marriages
0 @S2@ SOUR
1 TITL Family tradition
0 TRLR
