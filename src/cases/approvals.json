{
  "applicant": "ann",
  "applied": "2027-01-08",
  "people": [
    {"id": "ann", "name": "Ann Reid", "surname": "Reid", "born": "1968"},
    {"id": "ian", "name": "Ian MacFarlane", "surname": "MacFarlane", "born": "1940", "approved_as": "A-17"},
    {"id": "rob", "name": "Rob MacFarlane", "surname": "MacFarlane", "approved_as": "A-71"}
  ],
  "parentages": [
    {"child": "ann", "parent": "ian", "role": "father", "evidence": [{"kind": "statutory register"}]},
    {"child": "ian", "parent": "rob", "role": "father", "evidence": [{"kind": "statutory register"}]}
  ]
}
