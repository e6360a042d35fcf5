Clan MacFarlane Society: application of Ann Reid [I1] on 2027-01-08
No class is supported.

Lineal (needs strength 60): not supported
  No line in this tree fits its rules.

Full (needs strength 50): not supported
  A line to the clan surname MacFarlane would fit its rules, but for:
    Ian MacFarlane [I2, d. between 1940 and 1950] as father of Ann Reid [I1, b. 1968]: set aside

Associate (needs strength 40): not supported
  No line in this tree fits its rules.

Set aside:
  Ian MacFarlane [I2, d. between 1940 and 1950] as father of Ann Reid [I1, b. 1968]: the parent had died before the child could be born.
  Effie McFarlane [I3, b. by 1749, d. by 1805] as mother of Ann Reid [I1, b. 1968]: the parent had died before the child could be born.

Not used from the file:
  line 8 [I1]: 2 DATE 1868
