Clan MacFarlane Society: application of Ann Reid [ann] on 2027-01-08
Recommended class: Lineal

Lineal (needs strength 60): supported
  Strongest line, rated 70, to approved ancestor A-17, Walter MacFarlane:
     90  Jean Kerr [jean] as mother of Ann Reid [ann]: statutory register
     90  John Kerr [john] as father of Jean Kerr [jean]: statutory register
     90  Duncan Kerr [dun] as father of John Kerr [john]: statutory register
     70  Walter MacFarlane [wat] as father of Duncan Kerr [dun]: parish register  <- weakest link

Set aside:
  John Kerr [john] as father of Old MacFarlane [old]: it's part of a loop that makes someone their own ancestor.
