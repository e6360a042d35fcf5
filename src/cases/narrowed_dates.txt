Clan MacFarlane Society: application of Ann Reid [I1] on 2027-01-08
No class is supported.

Full (needs strength 60): not supported
  Strongest line, rated 50, to the clan surname MacFarlane:
     50  Ian MacFarlane [I3] as father of Ann Reid [I1]: census (1971, Luss)  <- weakest link
  This record would support it:
    Ian MacFarlane [I3, d. between 1970-03 and 1980-02-29] as father of Ann Reid [I1, b. between 1963 and 1969-03-03]
  Evidence that is strong enough: statutory register, parish register, testament

Records added:
  Ian MacFarlane [I3] as father of Ann Reid [I1]: census (1971, Luss)  <- new link

To check:
  Ian MacFarlane [I3] as father of Ann Reid [I1] conflicts with Tom Reid [I2] as father of Ann Reid [I1].

Not used from the file:
  line 7 [I1]: 2 DATE 1868
  line 20 [F1]: 1 HUSB @I3@
