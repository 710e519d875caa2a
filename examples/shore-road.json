{
  "road": {
    "speed": 70,
    "stretches": [
      { "length": 160, "turn": 20, "rise": -3 },
      { "length": 190, "turn": -35, "rise": 13 },
      { "length": 170, "turn": 12, "rise": -11 },
      { "length": 180, "turn": 18, "rise": 3, "speed": 55 },
      { "length": 150, "turn": -40, "rise": 8, "speed": 55 },
      { "length": 150, "turn": 30, "rise": -9, "inbound_speed": 60 },
      { "length": 150, "turn": -10, "rise": 2 }
    ]
  },
  "turnoff": { "at": 640, "side": "right" },
  "landmark": { "height": 10, "required_pixels": 40, "seconds_to_notice": 2 },
  "sites": [
    { "name": "By the stand", "at": 632, "offset": 11 },
    { "name": "On a post", "at": 652, "offset": 12, "lift": 5 },
    { "name": "Across the road", "at": 600, "offset": -14 },
    { "name": "Cousin's knoll", "at": 760, "offset": 62 },
    { "name": "Behind the barn", "at": 500, "offset": 34 }
  ],
  "hills": [
    { "at": 250, "offset": -110, "height": 22, "radius": 120 },
    { "at": 760, "offset": 70, "height": 8, "radius": 70 },
    { "at": 560, "offset": -420, "height": 70, "radius": 330 },
    { "at": 1100, "offset": 500, "height": 90, "radius": 450 },
    { "at": 0, "offset": 600, "height": 80, "radius": 480 }
  ],
  "trees": [
    { "at": 30, "until": 230, "offset": 13, "spacing": 14, "height": 14 },
    { "at": 90, "until": 320, "offset": -24, "spacing": 17, "height": 16 },
    { "at": 400, "until": 450, "offset": -16, "spacing": 16, "kind": "maple", "height": 11 },
    { "at": 455, "offset": 12, "kind": "maple", "height": 12 },
    { "at": 560, "until": 700, "offset": -45, "spacing": 12, "height": 15 },
    { "at": 590, "until": 690, "offset": 60, "spacing": 20, "kind": "maple" },
    { "at": 740, "until": 830, "offset": -13, "spacing": 11, "height": 13 },
    { "at": 900, "until": 1100, "offset": 15, "spacing": 22, "kind": "maple" }
  ],
  "barns": [
    { "at": 478, "offset": 27, "length": 22, "width": 13, "height": 11 },
    { "at": 640, "offset": 24, "length": 10, "width": 7, "height": 5 },
    { "at": 960, "offset": -24 }
  ]
}
