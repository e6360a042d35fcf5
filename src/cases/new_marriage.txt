Clan MacFarlane Society: application of Tom Kerr [tom] on 2027-01-08
No class is supported.

Lineal (needs strength 60): not supported
  No line in this tree fits its rules.

Full (needs strength 50): not supported
  No line in this tree fits its rules.

Associate (needs strength 40): not supported
  Strongest line, rated 10, to the clan surname MacFarlane:
     10  marriage of Una MacFarlane [una] and Tom Kerr [tom]: family tradition  <- weakest link
  This record would support it:
    marriage of Una MacFarlane [una, b. 1977] and Tom Kerr [tom, b. 1975]
  Evidence that is strong enough: statutory register, court record, parish register, testament, census, gravestone

Records added:
  marriage of Una MacFarlane [una] and Tom Kerr [tom]: family tradition  <- new link
