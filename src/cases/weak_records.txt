Clan MacFarlane Society: application of Jean McFarlane [jean] on 2027-01-08
Recommended class: Full

Lineal (needs strength 60): not supported
  Strongest line, rated 50, to approved ancestor A-17, Walter MacFarlane in Arrochar:
     90  John McFarlane [john] as father of Jean McFarlane [jean]: statutory register (Births 1941, Luss)
     50  Duncan MacFarlane [duncan] as father of John McFarlane [john]: census (1901, Arrochar)  <- weakest link
     70  Walter MacFarlane [walter] as father of Duncan MacFarlane [duncan]: parish register
  This record would support it:
    Duncan MacFarlane [duncan, b. about 1853] as father of John McFarlane [john, b. 1894]
  Evidence that is strong enough: statutory register, court record, parish register, testament

Full (needs strength 50): supported
  The applicant was born with the clan surname McFarlane, which needs no link.

Associate (needs strength 40): not supported
  No line in this tree fits its rules.

Records added:
  Duncan MacFarlane [duncan] as father of John McFarlane [john]: census (1911, Luss)
  John McFarlane [john] as father of Jean McFarlane [jean]: gravestone
