{
  "document": {
    "canvas": {"width": 1280, "height": 720},
    "layers": [
      {"id": "render-1", "kind": "image", "bounds": {"x": 0, "y": 0, "width": 1280, "height": 720}, "opacity": 1, "blend": "normal"},
      {"id": "title", "kind": "text", "bounds": {"x": 300, "y": 60, "width": 500, "height": 160}, "opacity": 1, "blend": "normal"},
      {"id": "render-2", "kind": "image", "bounds": {"x": 700, "y": 40, "width": 300, "height": 200}, "opacity": 1, "blend": "normal"}
    ]
  },
  "renders": [
    {"id": "render-1", "bounds": {"x": 0, "y": 0, "width": 1280, "height": 720}, "layers": ["sky", "shadow"], "isolate": ["words"]},
    {"id": "render-2", "bounds": {"x": 700, "y": 40, "width": 300, "height": 200}, "layers": ["badge", "gold"]}
  ],
  "editability": [
    {"id": "sky", "priority": 0, "output": "render-1", "state": "fused", "reason": "there's no room for it in 3 layers"},
    {"id": "shadow", "priority": 0, "output": "render-1", "state": "fused", "reason": "there's no room for it in 3 layers"},
    {"id": "title", "priority": 9, "output": "title", "state": "editable"},
    {"id": "badge", "priority": 0, "output": "render-2", "state": "fused", "reason": "\"gold\" is clipped onto \"badge\""},
    {"id": "gold", "priority": 0, "output": "render-2", "state": "fused", "reason": "\"gold\" is clipped onto \"badge\""}
  ],
  "hidden": [],
  "is_best": true
}
