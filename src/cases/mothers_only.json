{
  "applicant": "ann",
  "applied": "2027-01-08",
  "people": [
    {"id": "ann", "name": "Ann Reid", "surname": "Reid", "born": "1968"},
    {"id": "eve", "name": "Eve MacFarlane", "surname": "MacFarlane", "born": "1916"},
    {"id": "ian", "name": "Ian MacFarlane", "surname": "MacFarlane", "born": "1916"}
  ],
  "parentages": [
    {"child": "ann", "parent": "eve", "role": "mother", "evidence": [{"kind": "statutory register"}]},
    {"child": "ann", "parent": "ian", "role": "father", "evidence": [{"kind": "testament"}]}
  ]
}
