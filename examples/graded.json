{
  "canvas": {"width": 1280, "height": 720},
  "layers": [
    {"id": "photo", "kind": "image", "priority": 3, "opaque": true, "bounds": {"x": 0, "y": 0, "width": 1280, "height": 720}},
    {"id": "face", "kind": "image", "priority": 9, "bounds": {"x": 780, "y": 90, "width": 500, "height": 630}},
    {"id": "words", "kind": "group", "layers": [
      {"id": "plate", "kind": "shape", "priority": 2, "bounds": {"x": 30, "y": 30, "width": 800, "height": 200}},
      {"id": "title", "kind": "text", "priority": 10, "bounds": {"x": 50, "y": 50, "width": 760, "height": 160}}
    ]},
    {"id": "logo", "kind": "image", "priority": 5, "bounds": {"x": 20, "y": 620, "width": 90, "height": 90}},
    {"id": "grade", "kind": "adjustment"},
    {"id": "vignette", "kind": "image", "blend": "multiply", "bounds": {"x": 0, "y": 0, "width": 1280, "height": 720}}
  ]
}
