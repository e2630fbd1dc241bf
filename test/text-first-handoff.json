{
  "document": {
    "canvas": {"width": 1280, "height": 720},
    "layers": [
      {"id": "photo", "kind": "image", "bounds": {"x": 0, "y": 0, "width": 1280, "height": 720}, "opacity": 1, "blend": "normal"},
      {"id": "logo", "kind": "image", "bounds": {"x": 1160, "y": 20, "width": 100, "height": 100}, "opacity": 1, "blend": "normal"},
      {"id": "title", "kind": "text", "bounds": {"x": 50, "y": 50, "width": 700, "height": 160}, "opacity": 0.5, "blend": "normal", "content": {"text": "IT ERUPTED"}}
    ]
  },
  "renders": [],
  "editability": [
    {"id": "photo", "priority": 3, "output": "photo", "state": "editable"},
    {"id": "logo", "priority": 5, "output": "logo", "state": "editable"},
    {"id": "title", "priority": 10, "output": "title", "state": "editable"}
  ],
  "hidden": [],
  "is_best": true
}
