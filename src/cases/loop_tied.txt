Clan MacFarlane Society: application of Isla Reid [isla] on 2027-01-08
Recommended class: Lineal

Lineal (needs strength 60): supported
  Strongest line, rated 70, to approved ancestor A-17, Walter MacFarlane in Arrochar:
     90  Jean McFarlane [jean] as mother of Isla Reid [isla]: statutory register (Births 1968, Paisley, no. 412)
     90  John McFarlane [john] as father of Jean McFarlane [jean]: statutory register (Births 1931, Luss, no. 9)
     70  Duncan MacFarlane [duncan] as father of John McFarlane [john]: parish register  <- weakest link
     70  Walter MacFarlane [walter] as father of Duncan MacFarlane [duncan]: parish register (Arrochar baptisms, 1853)

Full (needs strength 50): supported
  Strongest line, rated 90, to the clan surname McFarlane:
     90  Jean McFarlane [jean] as mother of Isla Reid [isla]: statutory register (Births 1968, Paisley, no. 412)  <- weakest link

Associate (needs strength 40): not supported
  No line in this tree fits its rules.

Records added:
  Duncan MacFarlane [duncan] as father of John McFarlane [john]: parish register

Set aside:
  Mary Spruell [mary, d. 1888] as mother of John McFarlane [john, b. 1894, d. 1960]: the parent had died before the child could be born.
  John McFarlane [john, b. 1894, d. 1960] as father of Old MacFarlane [old]: the parent was too young, or not yet born, counting back from Old MacFarlane [old] as father of Walter MacFarlane [walter, b. about 1822, d. 1889].
