Clan MacFarlane Society: application of Isla Reid [isla] on 2027-01-08
Recommended class: Full

Lineal (needs strength 60): not supported
  Strongest line, rated 50, to approved ancestor A-17, Walter MacFarlane in Arrochar:
     90  Jean McFarlane [jean] as mother of Isla Reid [isla]: statutory register (Births 1968, Paisley, no. 412)
     90  John McFarlane [john] as father of Jean McFarlane [jean]: statutory register (Births 1931, Luss, no. 9)
     50  Duncan MacFarlane [duncan] as father of John McFarlane [john]: census (1901, Arrochar)  <- weakest link
     70  Walter MacFarlane [walter] as father of Duncan MacFarlane [duncan]: parish register (Arrochar baptisms, 1853)
  This record would support it:
    Duncan MacFarlane [duncan, b. about 1853] as father of John McFarlane [john, b. 1894, d. 1960]
  Evidence that is strong enough: statutory register, court record, parish register, testament

Full (needs strength 50): supported
  Strongest line, rated 90, to the clan surname McFarlane:
     90  Jean McFarlane [jean] as mother of Isla Reid [isla]: statutory register (Births 1968, Paisley, no. 412)  <- weakest link

Associate (needs strength 40): not supported
  No line in this tree fits its rules.

Records added:
  Duncan MacFarlane [duncan] as father of John McFarlane [john]: parish register: index only
  John McFarlane [john] as father of Jean McFarlane [jean]: parish register: index only (Luss, 1931)
  Walter MacFarlane [walter] as father of Duncan MacFarlane [duncan]: parish register (index only partly legible)

Set aside:
  Mary Spruell [mary, d. 1888] as mother of John McFarlane [john, b. 1894, d. 1960]: the parent had died before the child could be born.
