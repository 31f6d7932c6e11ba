{
  "key": "AAECAwQFBgcICQoLDA0ODxAREhMUFRYXGBkaGxwdHh8=",
  "by_id": { "a": { "position": { "x": 500, "y": 600 }, "reach": 100 } },
  "by_place": [[{ "x": 500, "y": 500 }, { "position": { "x": 500, "y": 600 }, "reach": 100 }]]
}
