{
  "boundary": [[0, 0], [1000, 0], [1000, 1600], [0, 1600]],
  "obstacles": [{"name": "lamp", "center": [900, 100], "radius": 20}],
  "entrances": [{"name": "west", "from": [0, 500], "to": [0, 1100]}],
  "stall_width": 250, "stall_depth": 500, "aisle_width": 600,
  "accessible": {"count": 1, "width": 360, "doorway": [0, 1600]}
}
