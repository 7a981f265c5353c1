{
  "agreement": {
    "rest": {
      "min_rest_minutes": 480,
      "max_stretch_minutes": 720
    },
    "charges": {
      "worked_percent": 100,
      "refused_percent": 50,
      "compelled_percent": 100
    },
    "remedy": {
      "pay_percent": 150
    }
  },
  "staff": [
    {
      "name": "Ann",
      "qualifications": [
        "RN",
        "ICU"
      ],
      "opening_minutes": 480,
      "makeup_minutes": 0,
      "hourly_rate": 48.5000,
      "roster": [
        {
          "start": "2027-01-11T20:00:00.000Z",
          "end": "2027-01-12T04:00:00.000Z"
        }
      ],
      "leave": [],
      "owed": []
    },
    {
      "name": "Bo",
      "qualifications": [
        "RN"
      ],
      "opening_minutes": 1200,
      "makeup_minutes": 0,
      "hourly_rate": 41.2500,
      "roster": [
        {
          "start": "2027-01-11T12:00:00.000Z",
          "end": "2027-01-11T20:00:00.000Z"
        },
        {
          "start": "2027-01-13T04:00:00.000Z",
          "end": "2027-01-13T12:00:00.000Z"
        }
      ],
      "leave": [],
      "owed": []
    },
    {
      "name": "Cy",
      "qualifications": [
        "RN"
      ],
      "opening_minutes": 780,
      "makeup_minutes": 0,
      "hourly_rate": 39.0000,
      "roster": [
        {
          "start": "2027-01-13T12:00:00.000Z",
          "end": "2027-01-13T20:00:00.000Z"
        },
        {
          "start": "2027-01-14T12:00:00.000Z",
          "end": "2027-01-14T20:00:00.000Z"
        }
      ],
      "leave": [
        {
          "start": "2027-01-14T05:00:00.000Z",
          "end": "2027-01-16T05:00:00.000Z"
        }
      ],
      "owed": []
    },
    {
      "name": "Dee",
      "qualifications": [
        "RN"
      ],
      "opening_minutes": 780,
      "makeup_minutes": 0,
      "hourly_rate": 37.7500,
      "roster": [],
      "leave": [],
      "owed": [
        {
          "start": "2027-01-13T04:00:00.000Z",
          "end": "2027-01-13T12:00:00.000Z"
        }
      ]
    }
  ],
  "rotation": [
    "Bo",
    "Dee",
    "Ann",
    "Cy"
  ],
  "shifts": []
}
