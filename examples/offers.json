[
  {"supplier": "Acme", "id": "A1", "price": 520, "currency": "USD", "flights": [
    {"number": "BA112", "from": "JFK", "departs": "2027-03-13T18:30:00-05:00", "to": "LHR", "arrives": "2027-03-14T06:30:00Z"}
  ]},
  {"supplier": "Skyway", "id": "S7", "price": 498.5, "currency": "USD", "flights": [
    {"number": "ba 0112", "from": "JFK", "departs": "13 Mar 2027 6:30 PM EST", "to": "LHR", "arrives": "14 Mar 2027 6:30 AM"}
  ]},
  {"supplier": "Acme", "id": "A2", "price": 365, "currency": "USD", "flights": [
    {"number": "EI104", "from": "JFK", "departs": "2027-03-13 11:00", "to": "DUB", "arrives": "2027-03-13 22:00"},
    {"number": "EI152", "from": "DUB", "departs": "2027-03-14 06:30", "to": "LHR", "arrives": "2027-03-14 07:55"}
  ]},
  {"supplier": "Acme", "id": "A3", "price": 540, "currency": "USD", "flights": [
    {"number": "UA14", "from": "EWR", "departs": "2027-03-13 19:00", "to": "LHR", "arrives": "2027-03-14 07:15"}
  ]},
  {"supplier": "Skyway", "id": "S8", "price": 299, "currency": "USD", "flights": [
    {"number": "EI106", "from": "JFK", "departs": "2027-03-13 21:00", "to": "DUB", "arrives": "2027-03-14 08:00"},
    {"number": "EI158", "from": "DUB", "departs": "2027-03-14 08:30", "to": "LHR", "arrives": "2027-03-14 09:55"}
  ]},
  {"supplier": "Cheapo", "id": "C1", "price": 310, "currency": "USD", "flights": [
    {"number": "VS4", "from": "JFK", "departs": "2027-03-13 22:00 XYZ", "to": "LHR", "arrives": "2027-03-14 10:00"}
  ]},
  {"supplier": "Cheapo", "id": "C2", "price": 305, "currency": "USD", "flights": [
    {"number": "VS10", "from": "JFK", "departs": "2027-03-14 02:30", "to": "LHR", "arrives": "2027-03-14 14:00"}
  ]},
  {"supplier": "Skyway", "id": "S9", "price": 610, "currency": "USD", "flights": [
    {"number": "EI154", "from": "DUB", "departs": "2027-03-13 07:30", "to": "LHR", "arrives": "2027-03-13 09:00"},
    {"number": "EK16", "from": "LGW", "departs": "2027-03-13 13:35", "to": "DXB", "arrives": "2027-03-14 00:40 GST"}
  ]},
  {"supplier": "Acme", "id": "A4", "price": 730, "currency": "USD", "flights": [
    {"number": "JL74", "from": "HND", "departs": "2027-03-13 00:30 JST", "to": "HNL", "arrives": "2027-03-12 12:30 HST"}
  ]},
  {"supplier": "Acme", "id": "R1", "price": 820, "currency": "USD", "flights": [
    {"number": "BA112", "from": "JFK", "departs": "2027-03-10 18:30", "to": "LHR", "arrives": "2027-03-11 06:30"}
  ], "return": [
    {"number": "BA117", "from": "LHR", "departs": "2027-03-17 11:00", "to": "JFK", "arrives": "2027-03-17 15:00"}
  ]},
  {"supplier": "Skyway", "id": "S1", "price": 850, "currency": "USD", "flights": [
    {"number": "BA112", "from": "JFK", "departs": "2027-03-10 18:30", "to": "LHR", "arrives": "2027-03-11 06:30"}
  ], "return": [
    {"number": "ba 0117", "from": "LHR", "departs": "17 Mar 2027 11:00 AM GMT", "to": "JFK", "arrives": "17 Mar 2027 3:00 PM EDT"}
  ]},
  {"supplier": "Acme", "id": "R2", "price": 900, "currency": "USD", "flights": [
    {"number": "BA112", "from": "JFK", "departs": "2027-03-10 18:30", "to": "LHR", "arrives": "2027-03-11 06:30"}
  ], "return": [
    {"number": "VS3", "from": "LHR", "departs": "2027-03-17 09:00", "to": "JFK", "arrives": "2027-03-17 13:15"}
  ]},
  {"supplier": "Acme", "id": "R3", "price": 640, "currency": "USD", "flights": [
    {"number": "BA112", "from": "JFK", "departs": "2027-03-10 18:30", "to": "LHR", "arrives": "2027-03-11 06:30"}
  ], "return": [
    {"number": "EI151", "from": "LHR", "departs": "2027-03-17 20:00", "to": "DUB", "arrives": "2027-03-17 21:20"},
    {"number": "EI105", "from": "DUB", "departs": "2027-03-18 08:00", "to": "JFK", "arrives": "2027-03-18 11:30"}
  ]},
  {"supplier": "Cheapo", "id": "C3", "price": 450, "currency": "USD", "flights": [
    {"number": "BA112", "from": "JFK", "departs": "2027-03-10 18:30", "to": "LHR", "arrives": "2027-03-11 06:30"}
  ], "return": [
    {"number": "BA7", "from": "LGW", "departs": "2027-03-11 09:00", "to": "JFK", "arrives": "2027-03-11 12:00"}
  ]}
]
