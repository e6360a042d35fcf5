Clan MacFarlane Society: application of Ann Reid [ann] on 2027-01-08
No class is supported.

Full (needs strength 60): not supported
  Strongest line, rated 50, to the clan surname MacFarlane:
     50  Tom Reid [tom] as father of Ann Reid [ann]: census  <- weakest link
     50  Eve MacFarlane [eve] as mother of Tom Reid [tom]: census
  Line that needs the fewest records, rated 0, to the clan surname MacFarlane:
     90  Jean Kerr [jean] as mother of Ann Reid [ann]: statutory register
      0  Una MacFarlane [una] as mother of Jean Kerr [jean]: undocumented  <- weakest link
  This record would support it:
    Una MacFarlane [una] as mother of Jean Kerr [jean]
  Evidence that is strong enough: statutory register, parish register, testament
