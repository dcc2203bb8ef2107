{
  "cutoff": 30,
  "loaders": 2,
  "points": [
    { "name": "A1", "x": 3, "y": 2, "z": 7, "travel_seconds": 90 },
    { "name": "A2", "x": 5, "y": 2, "z": 7, "travel_seconds": 85, "after": ["A1"], "delay_seconds": 7200 },
    { "name": "A3", "x": 7, "y": 2, "z": 7, "travel_seconds": 80, "after": ["A2"], "delay_seconds": 7200 },
    { "name": "A4", "x": 9, "y": 2, "z": 7, "travel_seconds": 75, "after": ["A3"], "delay_seconds": 7200 },
    { "name": "A5", "x": 11, "y": 2, "z": 7, "travel_seconds": 70, "after": ["A4"], "delay_seconds": 7200 },
    { "name": "A6", "x": 13, "y": 2, "z": 7, "travel_seconds": 65, "after": ["A5"], "delay_seconds": 7200 },
    { "name": "A7", "x": 15, "y": 2, "z": 7, "travel_seconds": 60, "after": ["A6"], "delay_seconds": 7200 },

    { "name": "B1", "x": 3, "y": 6, "z": 7, "travel_seconds": 105 },
    { "name": "B2", "x": 5, "y": 6, "z": 7, "travel_seconds": 100, "after": ["B1"], "delay_seconds": 7200 },
    { "name": "B3", "x": 7, "y": 6, "z": 7, "travel_seconds": 95, "after": ["B2"], "delay_seconds": 7200 },
    { "name": "B4", "x": 9, "y": 6, "z": 7, "travel_seconds": 90, "after": ["B3"], "delay_seconds": 7200 },
    { "name": "B5", "x": 11, "y": 6, "z": 7, "travel_seconds": 85, "after": ["B4"], "delay_seconds": 7200 },
    { "name": "B6", "x": 13, "y": 6, "z": 7, "travel_seconds": 80, "after": ["B5"], "delay_seconds": 7200 },
    { "name": "B7", "x": 15, "y": 6, "z": 7, "travel_seconds": 75, "after": ["B6"], "delay_seconds": 7200 },

    { "name": "C1", "x": 3, "y": 4, "z": 1, "travel_seconds": 140, "after": ["A3", "B3"], "delay_seconds": 7200 },
    { "name": "C2", "x": 5, "y": 4, "z": 1, "travel_seconds": 135, "after": ["C1", "A4", "B4"], "delay_seconds": 7200 },
    { "name": "C3", "x": 7, "y": 4, "z": 1, "travel_seconds": 130, "after": ["C2", "A5", "B5"], "delay_seconds": 7200 },
    { "name": "C4", "x": 9, "y": 4, "z": 1, "travel_seconds": 125, "after": ["C3", "A6", "B6"], "delay_seconds": 7200 },
    { "name": "C5", "x": 11, "y": 4, "z": 1, "travel_seconds": 120, "after": ["C4", "A7", "B7"], "delay_seconds": 7200 },
    { "name": "C6", "x": 13, "y": 4, "z": 1, "travel_seconds": 115, "after": ["C5"], "delay_seconds": 7200 },
    { "name": "C7", "x": 15, "y": 4, "z": 1, "travel_seconds": 110, "after": ["C6"], "delay_seconds": 7200 },

    { "name": "D1", "x": 3, "y": 8, "z": 1, "travel_seconds": 155, "after": ["B3"], "delay_seconds": 7200 },
    { "name": "D2", "x": 5, "y": 8, "z": 1, "travel_seconds": 150, "after": ["D1", "B4"], "delay_seconds": 7200 },
    { "name": "D3", "x": 7, "y": 8, "z": 1, "travel_seconds": 145, "after": ["D2", "B5"], "delay_seconds": 7200 },
    { "name": "D4", "x": 9, "y": 8, "z": 1, "travel_seconds": 140, "after": ["D3", "B6"], "delay_seconds": 7200 },
    { "name": "D5", "x": 11, "y": 8, "z": 1, "travel_seconds": 135, "after": ["D4", "B7"], "delay_seconds": 7200 },
    { "name": "D6", "x": 13, "y": 8, "z": 1, "travel_seconds": 130, "after": ["D5"], "delay_seconds": 7200 },
    { "name": "D7", "x": 15, "y": 8, "z": 1, "travel_seconds": 125, "after": ["D6"], "delay_seconds": 7200 }
  ]
}
