{
  "name": "Clan MacFarlane Society",
  "evidence": {
    "statutory register": 90,
    "court record": 90,
    "parish register": 70,
    "testament": 60,
    "census": 50,
    "gravestone": 40,
    "family tradition": 10
  },
  "source_words": {
    "statutory register": ["Statutory Births", "Statutory Marriages"],
    "parish register": ["OPR"],
    "family tradition": ["recollections"]
  },
  "clan_surnames": ["MacFarlane", "McFarlane", "MacFarland", "MacPhàrlain"],
  "associated_surnames": ["Spruell", "Weaver", "MacNider"],
  "approved_ancestors": [
    {"id": "A-17", "name": "Walter MacFarlane in Arrochar", "born": "about 1822", "died": "1889"}
  ],
  "classes": [
    {
      "name": "Lineal",
      "minimum_strength": 60,
      "routes": [{"to": "approved_ancestor", "parents": "either", "adoption": false}]
    },
    {
      "name": "Full",
      "minimum_strength": 50,
      "routes": [{"to": "clan_surname", "parents": "either", "adoption": true, "max_generations": 4}]
    },
    {
      "name": "Associate",
      "minimum_strength": 40,
      "routes": [
        {"to": "associated_surname", "parents": "either", "adoption": true, "max_generations": 2},
        {
          "to": "clan_surname", "parents": "fathers_only", "adoption": true, "max_generations": 1,
          "through_marriage": ["current", "widowed"]
        }
      ]
    }
  ]
}
