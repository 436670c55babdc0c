{
  "variables": [
    { "name": "run", "id": 1001, "type": "A" },
    { "name": "layer", "id": 1002, "type": "U2" },
    { "name": "temperature", "id": 2001, "type": "F4", "unit": "C" },
    { "name": "pressure", "id": 2002, "type": "F4", "unit": "Pa" },
    { "name": "thickness", "id": 2003, "type": "F4", "unit": "nm" }
  ],
  "reports": [
    { "id": 10, "variables": ["run", "layer"], "events": [500] },
    { "id": 11, "variables": ["temperature", "pressure", "thickness"], "events": [500] }
  ]
}
