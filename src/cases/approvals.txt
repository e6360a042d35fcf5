Clan MacFarlane Society: application of Ann Reid [ann] on 2027-01-08
Recommended class: Full

Lineal (needs strength 60): not supported
  No line in this tree fits its rules.

Full (needs strength 60): supported
  Strongest line, rated 90, to the clan surname MacFarlane:
     90  Ian MacFarlane [ian] as father of Ann Reid [ann]: statutory register  <- weakest link

Set aside:
  Ian MacFarlane [ian, b. 1940] as approved ancestor A-17: the dates don't fit the register's (b. about 1822, d. 1889).
  Rob MacFarlane [rob] as approved ancestor A-71: the register has no such id.
