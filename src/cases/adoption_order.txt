Clan MacFarlane Society: application of Ann Reid [a] on 2027-01-08
Recommended class: Full

Blood (needs strength 60): not supported
  Strongest line, rated 0, to the clan surname MacFarlane:
      0  Mary MacFarlane [m] as mother of Ann Reid [a]: undocumented  <- weakest link
  This record would support it:
    Mary MacFarlane [m, b. 1950] as mother of Ann Reid [a, b. 1980]
  Evidence that is strong enough: statutory register, court record, parish register, testament

Full (needs strength 60): supported
  Strongest line, rated 90, to the clan surname MacFarlane:
     90  Mary MacFarlane [m] as adoptive mother of Ann Reid [a]: court record (Adoption order)  <- weakest link

Records added:
  Mary MacFarlane [m] as adoptive mother of Ann Reid [a]: court record (Adoption order)

To check:
  Mary MacFarlane [m] as adoptive mother of Ann Reid [a] is entered both with and without an adoption.
