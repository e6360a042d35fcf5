0 HEAD
1 GEDC
2 VERS 5.5.1
2 FORM LINEAGE-LINKED
1 CHAR UTF-8
0 @I1@ INDI
1 NAME Ann /Reid/
1 BIRT
2 DATE 1950
2 SOUR @S1@
1 ADOP
2 FAMC @F1@
3 ADOP HUSB
2 SOUR @S2@
1 FAMC @F1@
1 FAMC @F3@
2 PEDI foster
0 @I2@ INDI
1 NAME Colin /MacFarlane/
0 @I3@ INDI
1 NAME Jean /Weaver/
0 @I4@ INDI
1 NAME Walter /MacFarlane/
0 @I5@ INDI
1 NAME Peter /McFarlane/
0 @F1@ FAM
1 HUSB @I2@
1 WIFE @I3@
1 CHIL @I1@
0 @F2@ FAM
1 HUSB @I5@
1 CHIL @I1@
2 _FREL Step
0 @F3@ FAM
1 HUSB @I4@
1 CHIL @I1@
0 @S1@ SOUR
1 TITL Statutory Births
0 @S2@ SOUR
1 TITL Sheriff court record, Dumbarton
0 TRLR
