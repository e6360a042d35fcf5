{
  "applicant": "tom",
  "applied": "2027-01-08",
  "people": [
    {"id": "tom", "name": "Tom Kerr", "surname": "Kerr", "born": "1975"},
    {"id": "una", "name": "Una MacFarlane", "surname": "MacFarlane", "born": "1977"}
  ],
  "parentages": [],
  "marriages": [
    {"spouses": ["tom", "una"], "date": "2004-06-12", "evidence": [{"kind": "family tradition"}]}
  ]
}
