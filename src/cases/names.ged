0 HEAD
1 GEDC
2 VERS 5.5.1
2 FORM LINEAGE-LINKED
1 CHAR UTF-8
0 @I1@ INDI
1 NAME Ann /MacFarlane/
2 TYPE married
1 NAME Ann /Reid/
2 TYPE Maiden
1 BIRT
2 DATE 1970
2 SOUR @S1@
0 @I2@ INDI
1 NAME Effie /McFarlane/
2 TYPE married
1 BIRT
2 DATE BET 1938 AND MAR 1942
2 SOUR Entry in the 1941 parish reg
3 CONC ister of Luss
0 @I3@ INDI
1 NAME Hugh /MacFarlane/
2 TYPE aka
1 NAME Hugh /Spruell/ Jr
1 NAME Hugh /MacFarland/
0 @F1@ FAM
1 WIFE @I2@
1 CHIL @I1@
0 @F2@ FAM
1 HUSB @I3@
1 CHIL @I2@
0 @S1@ SOUR
1 TITL Statutory Bir
2 CONC ths
0 TRLR
