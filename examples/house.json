{
  "models": [
    {"id": "HX400", "watts": 400, "width": 1040, "length": 1722},
    {"id": "HX365", "watts": 365.5, "width": 1040, "length": 1722}
  ],
  "faces": [
    {
      "id": "south", "pitch": 26.6, "azimuth": 180,
      "outline": [
        {"x": 0, "y": 0, "edge": "eave"},
        {"x": 12000, "y": 0, "edge": "hip"},
        {"x": 7500, "y": 4500, "edge": "ridge"},
        {"x": 0, "y": 4500, "edge": "rake"}
      ],
      "obstructions": [
        {"id": "chimney", "outline": [
          {"x": 3750, "y": 2900}, {"x": 4450, "y": 2900}, {"x": 4450, "y": 3500}, {"x": 3750, "y": 3500}
        ]}
      ]
    },
    {
      "id": "east", "pitch": 26.6, "azimuth": 90,
      "outline": [
        {"x": 12000, "y": 0, "edge": "eave"},
        {"x": 12000, "y": 9000, "edge": "hip"},
        {"x": 7500, "y": 4500, "edge": "hip"}
      ]
    }
  ],
  "panels": [
    {"id": "S1", "model": "HX400", "x": 1500, "y": 3040, "tilt": 26.6, "azimuth": 180, "orientation": "portrait", "next": "S2"},
    {"id": "S2", "model": "HX400", "x": 2560, "y": 3040, "tilt": 26.6, "azimuth": 180, "orientation": "portrait", "next": "S5"},
    {"id": "S3", "model": "HX400", "x": 5740, "y": 3040, "tilt": 26.6, "azimuth": 180, "orientation": "portrait", "next": "S4"},
    {"id": "S4", "model": "HX400", "x": 6800, "y": 3040, "tilt": 26.6, "azimuth": 180, "orientation": "portrait", "next": "S10"},
    {"id": "S5", "model": "HX400", "x": 1500, "y": 1483, "tilt": 26.6, "azimuth": 180, "orientation": "portrait", "next": "S6"},
    {"id": "S6", "model": "HX400", "x": 2560, "y": 1483, "tilt": 26.6, "azimuth": 180, "orientation": "portrait", "next": "S7"},
    {"id": "S7", "model": "HX400", "x": 3620, "y": 1483, "tilt": 26.6, "azimuth": 180, "orientation": "portrait", "input": "INV1-A"},
    {"id": "S8", "model": "HX400", "x": 4680, "y": 1483, "tilt": 26.6, "azimuth": 180, "orientation": "portrait", "input": "INV1-A"},
    {"id": "S9", "model": "HX400", "x": 5752, "y": 1472, "tilt": 26.6, "azimuth": 180, "orientation": "portrait", "next": "S8"},
    {"id": "S10", "model": "HX400", "x": 6800, "y": 1483, "tilt": 26.6, "azimuth": 180, "orientation": "portrait", "next": "S9"},
    {"id": "E1", "model": "HX400", "x": 10703, "y": 3440, "tilt": 26.6, "azimuth": 90, "orientation": "portrait", "next": "E2"},
    {"id": "E2", "model": "HX400", "x": 10703, "y": 4500, "tilt": 26.6, "azimuth": 90, "orientation": "portrait", "next": "E3"},
    {"id": "E3", "model": "HX365", "x": 10703, "y": 5560, "tilt": 26.6, "azimuth": 90, "orientation": "portrait", "input": "INV1-B"}
  ]
}
