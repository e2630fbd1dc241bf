{
  "document": {
    "canvas": {"width": 100, "height": 10},
    "layers": [
      {"id": "render-1", "kind": "image", "bounds": {"x": 0, "y": 0, "width": 100, "height": 10},
       "opacity": 1, "blend": "normal"},
      {"id": "title", "kind": "text", "bounds": {"x": 0, "y": 0, "width": 50, "height": 10},
       "opacity": 1, "blend": "normal", "content": {"text": "Hi, [you]"}}
    ]
  },
  "renders": [
    {"id": "render-1", "bounds": {"x": 0, "y": 0, "width": 100, "height": 10}, "layers": ["sky", "glow"]}
  ],
  "editability": [
    {"id": "sky", "priority": 1, "output": "render-1", "state": "fused",
     "reason": "\"glow\" blends into \"sky\" by soft_light, which the editor lacks"},
    {"id": "glow", "priority": 0, "output": "render-1", "state": "fused",
     "reason": "\"glow\" blends into \"sky\" by soft_light, which the editor lacks"},
    {"id": "title", "priority": 0, "output": "title", "state": "editable"}
  ],
  "hidden": ["draft"],
  "is_best": true
}
