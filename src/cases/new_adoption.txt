Clan MacFarlane Society: application of Ann Reid [I1] on 2027-01-08
Recommended class: Full

Blood (needs strength 60): not supported
  No line in this tree fits its rules.

Full (needs strength 60): supported
  Strongest line, rated 90, to the clan surname MacFarlane:
     90  Ian MacFarlane [I3] as adoptive father of Ann Reid [I1]: court record (Adoption order)  <- weakest link

Records added:
  Ian MacFarlane [I3] as adoptive father of Ann Reid [I1]: court record (Adoption order)  <- new link

Not used from the file:
  line 5 [I1]: 2 PEDI foster
