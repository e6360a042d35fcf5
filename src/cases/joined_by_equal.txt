Clan MacFarlane Society: application of Ann Reid [ann] on 2027-01-08
No class is supported.

Lineal (needs strength 60): not supported
  A line to approved ancestor A-17, Walter MacFarlane would fit its rules, but for:
    Duncan Kerr [dun, b. 1853] as father of John Kerr [john]: set aside

Set aside:
  Duncan Kerr [dun, b. 1853] as father of John Kerr [john]: the parent was too young, or not yet born, counting back from Old MacFarlane [old] as father of Walter MacFarlane [wat, b. about 1822, d. 1889].

To check:
  The dates don't allow all of these at once: John Kerr [john] as father of Jean Kerr [jean, b. 1931]; Old MacFarlane [old] as father of Walter MacFarlane [wat, b. about 1822, d. 1889]; John Kerr [john] as father of Old MacFarlane [old].
