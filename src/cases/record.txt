Clan MacFarlane Society: application of Jean McFarlane [jean] on 2027-01-08
Recommended class: Lineal

Lineal (needs strength 60): supported
  Strongest line, rated 70, to approved ancestor A-17, Walter MacFarlane in Arrochar:
     90  John McFarlane [john] as father of Jean McFarlane [jean]: statutory register (Births 1941, Luss)
     70  Duncan MacFarlane [duncan] as father of John McFarlane [john]: parish register (Luss baptisms, 1894)  <- weakest link
     70  Walter MacFarlane [walter] as father of Duncan MacFarlane [duncan]: parish register

Full (needs strength 50): supported
  The applicant was born with the clan surname McFarlane, which needs no link.

Associate (needs strength 40): not supported
  No line in this tree fits its rules.

Records added:
  Duncan MacFarlane [duncan] as father of John McFarlane [john]: parish register (Luss baptisms, 1894)
