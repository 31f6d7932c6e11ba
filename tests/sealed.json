{
  "checksum": "MNJbDj2aWsqf/T/8hSYNOwQVT0a5zEmshuyDL7tDe8A=",
  "memory": {
    "by_id": {
      "b": { "position": { "x": 503, "y": 400 }, "reach": 144 },
      "a": { "position": { "x": 500, "y": 600 }, "reach": 142 }
    },
    "by_place": [
      [{ "x": 503, "y": 500 }, { "position": { "x": 503, "y": 400 }, "reach": 144 }],
      [{ "x": 500, "y": 500 }, { "position": { "x": 500, "y": 600 }, "reach": 142 }]
    ],
    "key": "AAECAwQFBgcICQoLDA0ODxAREhMUFRYXGBkaGxwdHh8="
  }
}
