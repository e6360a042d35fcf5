Clan MacFarlane Society: application of Ann Reid [ann] on 2027-01-08
Recommended class: Full

Lineal (needs strength 60): not supported
  No line in this tree fits its rules.

Full (needs strength 50): supported
  Strongest line, rated 50, to the clan surname MacFarlane:
     50  Kate Bell [kate] as mother of Ann Reid [ann]: census  <- weakest link
     90  Flora MacFarlane [flora] as mother of Kate Bell [kate]: statutory register

Associate (needs strength 40): not supported
  No line in this tree fits its rules.

Records added:
  Kate Bell [kate] as mother of Ann Reid [ann]: family tradition  <- new link
  Kate Bell [kate] as mother of Ann Reid [ann]: census
