Clan MacFarlane Society: application of Ann Reid [ann] on 2027-01-08
Recommended class: Full

Lineal (needs strength 60): not supported
  No line in this tree fits its rules.

Full (needs strength 50): supported
  Strongest line, rated 70, to the clan surname MacFarlane:
     70  Jean MacFarlane [jean] as mother of Ann Reid [ann]: parish register  <- weakest link

Associate (needs strength 40): not supported
  A line to the associated surname Weaver would fit its rules, but for:
    Mary Weaver [mary, d. by 1950-02] as mother of Ann Reid [ann, b. 1950-03-31]: set aside

Set aside:
  Mary Weaver [mary, d. by 1950-02] as mother of Ann Reid [ann, b. 1950-03-31]: the parent had died before the child could be born.
