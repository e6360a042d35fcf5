Clan MacFarlane Society: application of Ann Reid [I1] on 2027-01-08
Recommended class: Associate

Lineal (needs strength 60): not supported
  No line in this tree fits its rules.

Full (needs strength 50): not supported
  Strongest line, rated 10, to the clan surname MacFarlane:
     10  Colin MacFarlane [I3] as father of Ann Reid [I1]: family tradition (Recollections of a parish register, now lost)  <- weakest link
  This record would support it:
    Colin MacFarlane [I3] as father of Ann Reid [I1, b. 1950]
  Evidence that is strong enough: statutory register, court record, parish register, testament, census

Associate (needs strength 40): supported
  Strongest line, rated 40, to the associated surname Weaver:
     40  James Weaver [I2] as father of Ann Reid [I1]: gravestone (Gravestone at Luss)  <- weakest link

To check:
  Colin MacFarlane [I3] as father of Ann Reid [I1] conflicts with James Weaver [I2] as father of Ann Reid [I1].

Not used from the file:
  line 10 [I1]: 2 SOUR @S1@
  line 18 [I1]: 2 SOUR @S9@
  line 29 [F2]: 1 WIFE @I8@
  line 36 [S3]: 1 TITL Proprietors of Luss
