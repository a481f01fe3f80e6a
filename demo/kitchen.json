{
  "printers": {
    "grill": {"address": "127.0.0.1:9101", "columns": 42},
    "fry": {"address": "127.0.0.1:9102", "columns": 30}
  },
  "stations": {
    "grill": {"printer": "grill", "neighbors": ["fry"]},
    "fry": {"printer": "fry", "neighbors": ["grill"]}
  }
}
