{
  "cutoff": 30,
  "recent_buckets": 5,
  "bucket_blocks": 4,
  "spread": 40,
  "loaders": 2,
  "loading_seconds": 60,
  "points": [
    { "name": "A", "x": 7, "y": 3, "z": 1, "travel_seconds": 150 },
    { "name": "B", "x": 12, "y": 3, "z": 1, "travel_seconds": 125 },
    { "name": "C", "x": 18, "y": 3, "z": 1, "travel_seconds": 100 },
    { "name": "D", "x": 24, "y": 3, "z": 1, "travel_seconds": 75 },
    { "name": "E", "x": 29, "y": 3, "z": 1, "travel_seconds": 50 }
  ]
}
