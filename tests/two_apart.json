{
  "key": "AAECAwQFBgcICQoLDA0ODxAREhMUFRYXGBkaGxwdHh8=",
  "by_id": {
    "a": { "position": { "x": 500, "y": 600 }, "reach": 142 },
    "b": { "position": { "x": 503, "y": 400 }, "reach": 144 }
  },
  "by_place": [
    [{ "x": 500, "y": 500 }, { "position": { "x": 500, "y": 600 }, "reach": 142 }],
    [{ "x": 503, "y": 500 }, { "position": { "x": 503, "y": 400 }, "reach": 144 }]
  ]
}
