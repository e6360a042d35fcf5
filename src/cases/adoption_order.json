{
  "applicant": "a",
  "applied": "2027-01-08",
  "people": [
    {"id": "a", "name": "Ann Reid", "surname": "Reid", "born": "1980"},
    {"id": "m", "name": "Mary MacFarlane", "surname": "MacFarlane", "born": "1950"}
  ],
  "parentages": [
    {"child": "a", "parent": "m", "role": "mother"},
    {
      "child": "a", "parent": "m", "role": "mother", "adopted": true,
      "evidence": [{"kind": "family tradition"}]
    }
  ]
}
