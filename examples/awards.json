[
  {"shift": "mon-ward", "person": "Bo"},
  {"shift": "mon-icu", "person": "Ann"},
  {"shift": "tue-night", "person": "Bo"},
  {"shift": "thu-ward", "person": "Cy"}
]
