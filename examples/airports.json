{
  "JFK": {
    "city": "NYC",
    "position": {"latitude": 40.64, "longitude": -73.78},
    "min_connection": 60,
    "transfers": {"EWR": 200},
    "clock": [
      {"offset": "-05:00", "abbreviation": "EST", "from": "2026-11-01T06:00:00Z", "until": "2027-03-14T07:00:00Z"},
      {"offset": "-04:00", "abbreviation": "EDT", "from": "2027-03-14T07:00:00Z", "until": "2027-11-07T06:00:00Z"},
      {"offset": "-05:00", "abbreviation": "EST", "from": "2027-11-07T06:00:00Z", "until": "2028-03-12T07:00:00Z"}
    ]
  },
  "EWR": {
    "city": "NYC",
    "position": {"latitude": 40.69, "longitude": -74.17},
    "min_connection": 60,
    "transfers": {"JFK": 200},
    "clock": [
      {"offset": "-05:00", "abbreviation": "EST", "from": "2026-11-01T06:00:00Z", "until": "2027-03-14T07:00:00Z"},
      {"offset": "-04:00", "abbreviation": "EDT", "from": "2027-03-14T07:00:00Z", "until": "2027-11-07T06:00:00Z"},
      {"offset": "-05:00", "abbreviation": "EST", "from": "2027-11-07T06:00:00Z", "until": "2028-03-12T07:00:00Z"}
    ]
  },
  "LHR": {
    "city": "LON",
    "position": {"latitude": 51.47, "longitude": -0.45},
    "min_connection": 75,
    "transfers": {"LGW": 180},
    "clock": [
      {"offset": "+00:00", "abbreviation": "GMT", "from": "2026-10-25T01:00:00Z", "until": "2027-03-28T01:00:00Z"},
      {"offset": "+01:00", "abbreviation": "BST", "from": "2027-03-28T01:00:00Z", "until": "2027-10-31T01:00:00Z"},
      {"offset": "+00:00", "abbreviation": "GMT", "from": "2027-10-31T01:00:00Z", "until": "2028-03-26T01:00:00Z"}
    ]
  },
  "LGW": {
    "city": "LON",
    "position": {"latitude": 51.15, "longitude": -0.19},
    "min_connection": 50,
    "transfers": {"LHR": 180},
    "clock": [
      {"offset": "+00:00", "abbreviation": "GMT", "from": "2026-10-25T01:00:00Z", "until": "2027-03-28T01:00:00Z"},
      {"offset": "+01:00", "abbreviation": "BST", "from": "2027-03-28T01:00:00Z", "until": "2027-10-31T01:00:00Z"},
      {"offset": "+00:00", "abbreviation": "GMT", "from": "2027-10-31T01:00:00Z", "until": "2028-03-26T01:00:00Z"}
    ]
  },
  "DUB": {
    "position": {"latitude": 53.42, "longitude": -6.27},
    "min_connection": 45,
    "clock": [
      {"offset": "+00:00", "abbreviation": "GMT", "from": "2026-10-25T01:00:00Z", "until": "2027-03-28T01:00:00Z"},
      {"offset": "+01:00", "abbreviation": "IST", "from": "2027-03-28T01:00:00Z", "until": "2027-10-31T01:00:00Z"},
      {"offset": "+00:00", "abbreviation": "GMT", "from": "2027-10-31T01:00:00Z", "until": "2028-03-26T01:00:00Z"}
    ]
  },
  "DXB": {
    "position": {"latitude": 25.25, "longitude": 55.36},
    "min_connection": 60,
    "clock": [{"offset": "+04:00", "abbreviation": "GST"}]
  },
  "DEL": {
    "position": {"latitude": 28.56, "longitude": 77.10},
    "min_connection": 90,
    "clock": [{"offset": "+05:30", "abbreviation": "IST"}]
  },
  "HND": {
    "city": "TYO",
    "position": {"latitude": 35.55, "longitude": 139.78},
    "min_connection": 60,
    "clock": [{"offset": "+09:00", "abbreviation": "JST"}]
  },
  "HNL": {
    "position": {"latitude": 21.32, "longitude": -157.92},
    "min_connection": 75,
    "clock": [{"offset": "-10:00", "abbreviation": "HST"}]
  }
}
