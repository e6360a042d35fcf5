{
  "applicant": "isla",
  "applied": "2027-01-08",
  "people": [
    {"id": "isla", "name": "Isla Reid", "surname": "Reid", "born": "1968-05-02"},
    {"id": "tom", "name": "Tom Weaver", "surname": "Weaver", "born": "1966"},
    {"id": "jean", "name": "Jean McFarlane", "surname": "McFarlane", "born": "1931-11-20"},
    {"id": "john", "name": "John McFarlane", "surname": "McFarlane", "born": "1894", "died": "1960"},
    {"id": "duncan", "name": "Duncan MacFarlane", "surname": "MacFarlane", "born": "about 1853"},
    {"id": "walter", "name": "Walter MacFarlane", "surname": "MacFarlane", "approved_as": "A-17"},
    {"id": "mary", "name": "Mary Spruell", "surname": "Spruell", "died": "1888"}
  ],
  "parentages": [
    {
      "child": "isla", "parent": "jean", "role": "mother",
      "evidence": [{"kind": "statutory register", "source": "Births 1968, Paisley, no. 412"}]
    },
    {
      "child": "jean", "parent": "john", "role": "father",
      "evidence": [{"kind": "statutory register", "source": "Births 1931, Luss, no. 9"}]
    },
    {
      "child": "john", "parent": "duncan", "role": "father",
      "evidence": [{"kind": "family tradition"}, {"kind": "census", "source": "1901, Arrochar"}]
    },
    {
      "child": "duncan", "parent": "walter", "role": "father",
      "evidence": [{"kind": "parish register", "source": "Arrochar baptisms, 1853"}]
    },
    {"child": "john", "parent": "mary", "role": "mother", "evidence": [{"kind": "family tradition"}]}
  ],
  "marriages": [
    {"spouses": ["isla", "tom"], "date": "1992-06-13", "evidence": [{"kind": "statutory register"}]}
  ]
}
