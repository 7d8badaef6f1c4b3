{
  "allowance": 1,
  "trust_boardings": true,
  "stops": [
    {"name": "Choi Hung", "survey": [0, 1, 1]},
    {"name": "Ho Chung", "survey": [0, 0, 1]},
    {"name": "Sai Kung", "survey": [0, 0, 0]}
  ],
  "runs": [
    {"name": "07:00", "seats": 19, "on": [5, 2, 0], "off": [0, 3, 4]},
    {"name": "07:10", "seats": 16, "on": [16, 3, 0], "off": [0, 2, 16]}
  ]
}
