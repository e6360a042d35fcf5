Clan MacFarlane Society: application of Isla Reid [I1] on 2027-01-08
Recommended class: Full

Lineal (needs strength 60): not supported
  Strongest line, rated 50, to approved ancestor A-17, Walter MacFarlane in Arrochar:
     90  Jean McFarlane [I2] as mother of Isla Reid [I1]: statutory register (Statutory Births, 1968, Paisley, no. 412)
     90  John McFarlane [I3] as father of Jean McFarlane [I2]: statutory register (Statutory Births)
     50  Duncan MacFarlane [I4] as father of John McFarlane [I3]: census (1901 Scotland Census, Arrochar)  <- weakest link
     70  Walter MacFarlane [I6] as father of Duncan MacFarlane [I4]: parish register (OPR Baptisms, Arrochar)
  This record would support it:
    Duncan MacFarlane [I4, b. between 1848 and 1853] as father of John McFarlane [I3, b. 1894, d. 1960]
  Evidence that is strong enough: statutory register, court record, parish register, testament

Full (needs strength 50): supported
  Strongest line, rated 90, to the clan surname McFarlane:
     90  Jean McFarlane [I2] as mother of Isla Reid [I1]: statutory register (Statutory Births, 1968, Paisley, no. 412)  <- weakest link

Associate (needs strength 40): not supported
  No line in this tree fits its rules.

Set aside:
  Mary Spruell [I5, d. before 1889] as mother of John McFarlane [I3, b. 1894, d. 1960]: the parent had died before the child could be born.
