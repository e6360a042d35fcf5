{
  "applicant": "ann",
  "applied": "2027-01-08",
  "people": [
    {"id": "ann", "name": "Ann Reid", "surname": "Reid", "born": "1968"},
    {"id": "jean", "name": "Jean Kerr", "surname": "Kerr", "born": "1931"},
    {"id": "john", "name": "John Kerr", "surname": "Kerr"},
    {"id": "dun", "name": "Duncan Kerr", "surname": "Kerr", "born": "1853"},
    {"id": "wat", "name": "Walter MacFarlane", "surname": "MacFarlane", "approved_as": "A-17"},
    {"id": "old", "name": "Old MacFarlane", "surname": "MacFarlane"}
  ],
  "parentages": [
    {"child": "ann", "parent": "jean", "role": "mother", "evidence": [{"kind": "statutory register"}]},
    {"child": "jean", "parent": "john", "role": "father", "evidence": [{"kind": "statutory register"}]},
    {"child": "john", "parent": "dun", "role": "father", "evidence": [{"kind": "statutory register"}]},
    {"child": "dun", "parent": "wat", "role": "father", "evidence": [{"kind": "parish register"}]},
    {"child": "wat", "parent": "old", "role": "father", "evidence": [{"kind": "parish register"}]},
    {"child": "old", "parent": "john", "role": "father", "evidence": [{"kind": "testament"}]}
  ]
}
