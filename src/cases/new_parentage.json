{
  "applicant": "ann",
  "applied": "2027-01-08",
  "people": [
    {"id": "ann", "name": "Ann Reid", "surname": "Reid", "born": "1980"},
    {"id": "kate", "name": "Kate Bell", "surname": "Bell", "born": "1952"},
    {"id": "flora", "name": "Flora MacFarlane", "surname": "MacFarlane", "born": "1925"}
  ],
  "parentages": [
    {"child": "kate", "parent": "flora", "role": "mother", "evidence": [{"kind": "statutory register"}]}
  ],
  "marriages": []
}
