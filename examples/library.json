{
  "boundary": [[0, 0], [6400, 0], [7600, 3400], [5200, 5000], [600, 5000], [0, 3600]],
  "obstacles": [
    {"name": "old oak", "center": [2100, 2500], "radius": 320},
    {"name": "maple", "center": [5600, 1300], "radius": 180},
    {"name": "lamp 1", "center": [3600, 1600], "radius": 25},
    {"name": "lamp 2", "center": [4300, 3300], "radius": 25},
    {"name": "bike shed", "corners": [[900, 4500], [1900, 4500], [1900, 5000], [900, 5000]]}
  ],
  "entrances": [
    {"name": "College Road", "from": [2800, 0], "to": [3700, 0]},
    {"name": "Mill Lane", "from": [7000, 1700], "to": [7240, 2380]}
  ],
  "stall_width": 250,
  "stall_depth": 500,
  "aisle_width": 600,
  "accessible": {"count": 4, "width": 360, "doorway": [3400, 5000], "max_distance": 1500}
}
