Clan MacFarlane Society: application of Ann Reid [I1] on 2027-01-08
No class is supported.

Lineal (needs strength 60): not supported
  No line in this tree fits its rules.

Full (needs strength 50): not supported
  No line in this tree fits its rules.

Associate (needs strength 40): not supported
  Strongest line, rated 10, to the clan surname MacFarlane:
     10  marriage (after 1980) of Colin MacFarlane [I2] and Ann Reid [I1]: family tradition (Family tradition)  <- weakest link
  This record would support it:
    marriage (after 1980) of Colin MacFarlane [I2, b. about 1948, d. before 2027-01-08] and Ann Reid [I1, b. by 1950-06-11]
  Evidence that is strong enough: statutory register, court record, parish register, testament, census, gravestone

Set aside:
  Effie Spruell [I4, d. by 1700-02-29] as mother of Ann Reid [I1, b. by 1950-06-11]: the parent had died before the child could be born.

Not used from the file:
  line 9 [I1]: 2 DATE Whitsun 1950
