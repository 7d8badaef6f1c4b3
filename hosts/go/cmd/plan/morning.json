{
  "allowance": 1,
  "stops": [
    {"name": "Choi Hung", "survey": [0, 1, 1]},
    {"name": "Ho Chung", "survey": [0, 0, 1]},
    {"name": "Sai Kung", "survey": [0, 0, 0]}
  ],
  "runs": [
    {"name": "07:00", "seats": 19, "on": [5, 2, 0], "off": [0, 3, 4]},
    {"name": "07:10", "seats": 19, "on": [3, 2, 0], "off": [0, 4, 2]},
    {"name": "07:20", "seats": 16, "on": [17, 2, 0], "off": [0, 3, 16]}
  ]
}
