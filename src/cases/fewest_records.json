{
  "applicant": "ann",
  "applied": "2027-01-08",
  "people": [
    {"id": "ann", "name": "Ann Reid", "surname": "Reid", "born": "1968"},
    {"id": "tom", "name": "Tom Reid", "surname": "Reid"},
    {"id": "eve", "name": "Eve MacFarlane", "surname": "MacFarlane"},
    {"id": "jean", "name": "Jean Kerr", "surname": "Kerr"},
    {"id": "una", "name": "Una MacFarlane", "surname": "MacFarlane"}
  ],
  "parentages": [
    {"child": "ann", "parent": "tom", "role": "father", "evidence": [{"kind": "census"}]},
    {"child": "tom", "parent": "eve", "role": "mother", "evidence": [{"kind": "census"}]},
    {"child": "ann", "parent": "jean", "role": "mother", "evidence": [{"kind": "statutory register"}]},
    {"child": "jean", "parent": "una", "role": "mother", "evidence": []}
  ]
}
