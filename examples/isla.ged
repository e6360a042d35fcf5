0 HEAD
1 GEDC
2 VERS 5.5.1
2 FORM LINEAGE-LINKED
1 CHAR UTF-8
0 @I1@ INDI
1 NAME Isla /Reid/
1 SEX F
1 BIRT
2 DATE 2 MAY 1968
2 PLAC Paisley
2 SOUR @S1@
3 PAGE 1968, Paisley, no. 412
1 FAMC @F1@
0 @I2@ INDI
1 NAME Jean /McFarlane/
1 BIRT
2 DATE 20 Nov 1931
2 SOUR @S1@
1 FAMS @F1@
1 FAMC @F2@
0 @I3@ INDI
1 NAME John /McFarlane/
1 BIRT
2 DATE 1894
2 SOUR @S2@
3 PAGE Arrochar
1 DEAT
2 DATE 1960
2 SOUR @S4@
1 SOUR @S1@
1 FAMC @F3@
0 @I4@ INDI
1 NAME Duncan /MacFarlane/
1 BIRT
2 DATE ABT 1853
1 CHR
2 DATE 1853
2 SOUR @S3@
0 @I5@ INDI
1 NAME Mary /Spruell/
1 DEAT
2 DATE BEF 1889
0 @I6@ INDI
1 NAME Walter /MacFarlane/
0 @F1@ FAM
1 WIFE @I2@
1 CHIL @I1@
0 @F2@ FAM
1 HUSB @I3@
0 @F3@ FAM
1 HUSB @I4@
1 WIFE @I5@
1 CHIL @I3@
1 SOUR @S1@
0 @F4@ FAM
1 HUSB @I6@
1 CHIL @I4@
0 @S1@ SOUR
1 TITL Statutory Births
0 @S2@ SOUR
1 TITL 1901 Scotland Census
0 @S3@ SOUR
1 TITL OPR Baptisms, Arrochar
0 @S4@ SOUR
1 TITL Testament of John McFarlane
0 TRLR
