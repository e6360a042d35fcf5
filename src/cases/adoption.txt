Clan MacFarlane Society: application of Ann Reid [I1] on 2027-01-08
Recommended class: Full

Lineal (needs strength 60): not supported
  No line in this tree fits its rules.

Full (needs strength 50): supported
  Strongest line, rated 90, to the clan surname MacFarlane:
     90  Colin MacFarlane [I2] as adoptive father of Ann Reid [I1]: court record (Sheriff court record, Dumbarton)  <- weakest link

Associate (needs strength 40): supported
  Strongest line, rated 90, to the associated surname Weaver:
     90  Jean Weaver [I3] as mother of Ann Reid [I1]: statutory register (Statutory Births)  <- weakest link

Not used from the file:
  line 17 [I1]: 2 PEDI foster
  line 33 [F2]: 2 _FREL Step
