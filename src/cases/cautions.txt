Clan MacFarlane Society: application of Ann Reid [ann] on 2027-01-08
Recommended class: Full

Full (needs strength 60): supported
  Strongest line, rated 70, to the clan surname MacFarlane:
     70  Eve MacFarlane [eve] as mother of Ann Reid [ann]: parish register  <- weakest link

To check:
  Eve MacFarlane [eve] as mother of Sam Reid [sam]: the society gives no strength to "family bible".
  One person is both a father and a mother: Eve MacFarlane [eve] as mother of Ann Reid [ann], and Eve MacFarlane [eve] as father of Kit Reid [kit].
  Walter MacFarlane [wat] has the name of approved ancestor A-17, but a name alone doesn't count.
  The dates don't allow all of these at once: Eve MacFarlane [eve] as mother of Ann Reid [ann, b. 1968]; Eve MacFarlane [eve] as mother of Sam Reid [sam, b. 1820].
