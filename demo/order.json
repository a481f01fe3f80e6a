{
  "id": "41",
  "table": "7",
  "dishes": [
    {"name": "Chicken satay", "station": "grill", "allergy": "peanuts and sesame"},
    {"name": "Burger", "station": "grill", "quantity": 2, "notes": ["no onion, extra jalapeño"]},
    {"name": "Fries", "station": "fry"}
  ]
}
