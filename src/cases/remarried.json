{
  "applicant": "ann",
  "applied": "2027-01-08",
  "people": [
    {"id": "ann", "name": "Ann Reid", "surname": "Reid", "born": "1968"},
    {"id": "ian", "name": "Ian MacFarlane", "surname": "MacFarlane"}
  ],
  "marriages": [
    {"spouses": ["ann", "ian"], "date": "1990", "divorced": true},
    {"spouses": ["ian", "ann"], "date": "2001"}
  ]
}
