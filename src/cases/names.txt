Clan MacFarlane Society: application of Ann Reid [I1] on 2027-01-08
Recommended class: Associate

Lineal (needs strength 60): not supported
  No line in this tree fits its rules.

Full (needs strength 50): not supported
  No line in this tree fits its rules.

Associate (needs strength 40): supported
  Strongest line, rated 70, to the associated surname Spruell:
     90  Effie McFarlane [I2] as mother of Ann Reid [I1]: statutory register (Statutory Births)
     70  Hugh Spruell Jr [I3] as father of Effie McFarlane [I2]: parish register (Entry in the 1941 parish register of Luss)  <- weakest link
