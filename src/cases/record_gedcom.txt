Clan MacFarlane Society: application of Ann Reid [I1] on 2027-01-08
Recommended class: Associate

Lineal (needs strength 60): not supported
  No line in this tree fits its rules.

Full (needs strength 50): not supported
  Strongest line, rated 0, to the clan surname MacFarlane:
      0  Hugh Reid [I2] as father of Ann Reid [I1]: undocumented  <- weakest link
      0  Flora MacFarlane [I4] as mother of Hugh Reid [I2]: undocumented
  These records together would support it:
    Hugh Reid [I2] as father of Ann Reid [I1]
    Flora MacFarlane [I4] as mother of Hugh Reid [I2]
  Evidence that is strong enough: statutory register, court record, parish register, testament, census

Associate (needs strength 40): supported
  Strongest line, rated 90, to the associated surname Weaver:
     90  Kate Weaver [I3] as mother of Ann Reid [I1]: statutory register (Births 1980: Paisley, no. 7)  <- weakest link

Records added:
  Kate Weaver [I3] as mother of Ann Reid [I1]: statutory register (Births 1980: Paisley, no. 7)

Not used from the file:
  line 5 [I1]: 2 DATE Whitsun 1980
