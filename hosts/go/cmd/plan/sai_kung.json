{
  "seats": 19,
  "stops": [
    {"name": "Choi Hung", "on": 17, "off": 0, "survey": [0, 2, 3, 4, 20]},
    {"name": "Tseng Lan Shue", "on": 3, "off": 2, "survey": [0, 0, 1, 0, 4]},
    {"name": "Ho Chung", "on": 4, "off": 3, "survey": [0, 0, 0, 2, 3]},
    {"name": "Pak Sha Wan", "on": 2, "off": 5, "survey": [0, 0, 0, 0, 6]},
    {"name": "Sai Kung", "on": 0, "off": 16, "survey": [0, 0, 0, 0, 0]}
  ]
}
