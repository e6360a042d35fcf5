{
  "applicant": "ann",
  "applied": "2027-01-08",
  "people": [
    {"id": "ann", "name": "Ann Reid", "surname": "Reid", "born": "1968"},
    {"id": "eve", "name": "Eve MacFarlane", "surname": "MacFarlane"},
    {"id": "sam", "name": "Sam Reid", "surname": "Reid", "born": "1820"},
    {"id": "wat", "name": "Walter MacFarlane", "surname": "MacFarlane"},
    {"id": "kit", "name": "Kit Reid", "surname": "Reid"}
  ],
  "parentages": [
    {"child": "ann", "parent": "eve", "role": "mother", "evidence": [{"kind": "parish register"}]},
    {"child": "sam", "parent": "eve", "role": "mother", "evidence": [{"kind": "family bible"}]},
    {"child": "kit", "parent": "eve", "role": "father", "evidence": [{"kind": "census"}]}
  ]
}
