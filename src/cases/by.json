{
  "applicant": "ann",
  "applied": "2027-01-08",
  "people": [
    {"id": "ann", "name": "Ann Reid", "surname": "Reid", "born": "1950-03-31"},
    {"id": "jean", "name": "Jean MacFarlane", "surname": "MacFarlane", "died": "by 1950-03"},
    {"id": "mary", "name": "Mary Weaver", "surname": "Weaver", "died": "by 1950-02"}
  ],
  "parentages": [
    {"child": "ann", "parent": "jean", "role": "mother", "evidence": [{"kind": "parish register"}]},
    {"child": "ann", "parent": "mary", "role": "mother", "evidence": [{"kind": "parish register"}]}
  ]
}
