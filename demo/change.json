{
  "id": "41",
  "change": 1,
  "table": "7",
  "dishes": [
    {"name": "Chicken satay", "station": "grill", "allergy": "peanuts and sesame"},
    {"name": "Burger", "station": "grill", "notes": ["no onion, extra jalapeño"]},
    {"name": "Fries", "station": "fry", "allergy": "gluten"}
  ]
}
