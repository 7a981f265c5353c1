{
  "agreement": {
    "rest": {"min_rest_minutes": 480, "max_stretch_minutes": 720},
    "charges": {"worked_percent": 100, "refused_percent": 50, "compelled_percent": 100},
    "remedy": {"pay_percent": 150}
  },
  "staff": [
    {"name": "Ann", "qualifications": ["RN", "ICU"], "opening_minutes": 0, "hourly_rate": 48.5,
     "roster": []},
    {"name": "Bo", "qualifications": ["RN"], "opening_minutes": 240, "hourly_rate": 41.25,
     "roster": []},
    {"name": "Cy", "qualifications": ["RN"], "opening_minutes": 60, "hourly_rate": 39,
     "roster": [{"start": "2027-01-13T07:00:00-05:00", "end": "2027-01-13T15:00:00-05:00"}],
     "leave": [{"start": "2027-01-14T00:00:00-05:00", "end": "2027-01-16T00:00:00-05:00"}]},
    {"name": "Dee", "qualifications": ["RN"], "opening_minutes": 300, "hourly_rate": 37.75,
     "roster": []}
  ],
  "rotation": ["Cy", "Bo", "Dee", "Ann"],
  "shifts": [
    {"name": "mon-ward", "start": "2027-01-11T07:00:00-05:00", "end": "2027-01-11T15:00:00-05:00",
     "requires": ["RN"], "volunteers": ["Ann", "Bo", "Cy", "Dee"], "refusals": ["Cy"]},
    {"name": "mon-icu", "start": "2027-01-11T15:00:00-05:00", "end": "2027-01-11T23:00:00-05:00",
     "requires": ["RN", "ICU"], "volunteers": ["Ann"]},
    {"name": "tue-night", "start": "2027-01-12T23:00:00-05:00", "end": "2027-01-13T07:00:00-05:00",
     "requires": ["RN"], "volunteers": ["Bo", "Cy", "Dee"], "refusals": ["Cy"]},
    {"name": "thu-ward", "start": "2027-01-14T07:00:00-05:00", "end": "2027-01-14T15:00:00-05:00",
     "requires": ["RN"]}
  ]
}
