{
  "recipes": [
    {
      "name": "AR2",
      "prefix": "AR-",
      "limits": { "temperature": [245, 255], "pressure": [null, 3e-3] },
      "layers": [{ "thickness": [13.5, 14.5] }, { "thickness": [32, 34] }]
    }
  ]
}
