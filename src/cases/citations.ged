0 HEAD
1 GEDC
2 VERS 5.5.1
2 FORM LINEAGE-LINKED
1 CHAR UTF-8
0 @I1@ INDI
1 NAME Ann /Reid/
1 BIRT
2 DATE 1950
2 SOUR @S1@
1 CHR
2 FAMC @F2@
2 SOUR @S2@
2 SOUR @S3@
1 BAPM
2 FAMC @F1@
2 SOUR @S3@
2 SOUR @S9@
2 SOUR @S4@
0 @I2@ INDI
1 NAME James /Weaver/
0 @I3@ INDI
1 NAME Colin /MacFarlane/
0 @F1@ FAM
1 HUSB @I2@
1 CHIL @I1@
0 @F2@ FAM
1 HUSB @I3@
1 WIFE @I8@
1 CHIL @I1@
0 @S1@ SOUR
1 TITL Statutory Births
0 @S2@ SOUR
1 TITL Recollections of a parish register, now lost
0 @S3@ SOUR
1 TITL Proprietors of Luss
0 @S4@ SOUR
1 TITL Gravestone at Luss
0 TRLR
