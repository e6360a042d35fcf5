Clan MacFarlane Society: application of Tom Kerr [tom] on 2027-01-08
Recommended class: Associate

Lineal (needs strength 60): not supported
  No line in this tree fits its rules.

Full (needs strength 50): not supported
  No line in this tree fits its rules.

Associate (needs strength 40): supported
  Strongest line, rated 90, to the clan surname MacFarlane:
     90  marriage (2004-06-12) of Tom Kerr [tom] and Una MacFarlane [una]: statutory register (Marriages 2004, Luss)  <- weakest link

Records added:
  marriage (2004-06-12) of Tom Kerr [tom] and Una MacFarlane [una]: statutory register (Marriages 2004, Luss)
