Clan MacFarlane Society: application of Ann Reid [ann] on 2027-01-08
Recommended class: Full

Maternal (needs strength 60): not supported
  A line to the clan surname MacFarlane would fit its rules, but for:
    Eve MacFarlane [eve, b. 1916] as mother of Ann Reid [ann, b. 1968]: set aside

Full (needs strength 60): supported
  Strongest line, rated 60, to the clan surname MacFarlane:
     60  Ian MacFarlane [ian] as father of Ann Reid [ann]: testament  <- weakest link

Set aside:
  Eve MacFarlane [eve, b. 1916] as mother of Ann Reid [ann, b. 1968]: the parent was too old.
