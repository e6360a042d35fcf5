{
  "applicant": "jean",
  "applied": "2027-01-08",
  "people": [
    {"id": "jean", "name": "Jean McFarlane", "surname": "McFarlane", "born": "1941"},
    {"id": "john", "name": "John McFarlane", "surname": "McFarlane", "born": "1894"},
    {"id": "duncan", "name": "Duncan MacFarlane", "surname": "MacFarlane", "born": "about 1853"},
    {"id": "walter", "name": "Walter MacFarlane", "surname": "MacFarlane", "born": "1822", "approved_as": "A-17"}
  ],
  "parentages": [
    {"child": "jean", "parent": "john", "role": "father", "evidence": [{"kind": "statutory register", "source": "Births 1941, Luss"}]},
    {"child": "john", "parent": "duncan", "role": "father", "evidence": [{"kind": "census", "source": "1901, Arrochar"}]},
    {"child": "duncan", "parent": "walter", "role": "father", "evidence": [{"kind": "parish register"}]}
  ],
  "marriages": []
}
