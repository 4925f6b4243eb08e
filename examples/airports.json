{
  "JFK": {
    "city": "NYC",
    "min_connection": 60,
    "transfers": {"EWR": 200},
    "clock": [
      {"offset": "-05:00", "abbreviation": "EST", "from": "2026-11-01T06:00:00Z", "until": "2027-03-14T07:00:00Z"},
      {"offset": "-04:00", "abbreviation": "EDT", "from": "2027-03-14T07:00:00Z", "until": "2027-11-07T06:00:00Z"},
      {"offset": "-05:00", "abbreviation": "EST", "from": "2027-11-07T06:00:00Z", "until": "2028-03-12T07:00:00Z"}
    ]
  },
  "EWR": {
    "city": "NYC",
    "min_connection": 60,
    "transfers": {"JFK": 200},
    "clock": [
      {"offset": "-05:00", "abbreviation": "EST", "from": "2026-11-01T06:00:00Z", "until": "2027-03-14T07:00:00Z"},
      {"offset": "-04:00", "abbreviation": "EDT", "from": "2027-03-14T07:00:00Z", "until": "2027-11-07T06:00:00Z"},
      {"offset": "-05:00", "abbreviation": "EST", "from": "2027-11-07T06:00:00Z", "until": "2028-03-12T07:00:00Z"}
    ]
  },
  "LHR": {
    "city": "LON",
    "min_connection": 75,
    "transfers": {"LGW": 180},
    "clock": [
      {"offset": "+00:00", "abbreviation": "GMT", "from": "2026-10-25T01:00:00Z", "until": "2027-03-28T01:00:00Z"},
      {"offset": "+01:00", "abbreviation": "BST", "from": "2027-03-28T01:00:00Z", "until": "2027-10-31T01:00:00Z"},
      {"offset": "+00:00", "abbreviation": "GMT", "from": "2027-10-31T01:00:00Z", "until": "2028-03-26T01:00:00Z"}
    ]
  },
  "LGW": {
    "city": "LON",
    "min_connection": 50,
    "transfers": {"LHR": 180},
    "clock": [
      {"offset": "+00:00", "abbreviation": "GMT", "from": "2026-10-25T01:00:00Z", "until": "2027-03-28T01:00:00Z"},
      {"offset": "+01:00", "abbreviation": "BST", "from": "2027-03-28T01:00:00Z", "until": "2027-10-31T01:00:00Z"},
      {"offset": "+00:00", "abbreviation": "GMT", "from": "2027-10-31T01:00:00Z", "until": "2028-03-26T01:00:00Z"}
    ]
  },
  "DUB": {
    "min_connection": 45,
    "clock": [
      {"offset": "+00:00", "abbreviation": "GMT", "from": "2026-10-25T01:00:00Z", "until": "2027-03-28T01:00:00Z"},
      {"offset": "+01:00", "abbreviation": "IST", "from": "2027-03-28T01:00:00Z", "until": "2027-10-31T01:00:00Z"},
      {"offset": "+00:00", "abbreviation": "GMT", "from": "2027-10-31T01:00:00Z", "until": "2028-03-26T01:00:00Z"}
    ]
  },
  "DXB": {
    "min_connection": 60,
    "clock": [{"offset": "+04:00", "abbreviation": "GST"}]
  },
  "DEL": {
    "min_connection": 90,
    "clock": [{"offset": "+05:30", "abbreviation": "IST"}]
  },
  "HND": {
    "city": "TYO",
    "min_connection": 60,
    "clock": [{"offset": "+09:00", "abbreviation": "JST"}]
  },
  "HNL": {
    "min_connection": 75,
    "clock": [{"offset": "-10:00", "abbreviation": "HST"}]
  }
}
