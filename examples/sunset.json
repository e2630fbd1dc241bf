{
  "canvas": {"width": 1280, "height": 720},
  "layers": [
    {"id": "sky", "kind": "image", "priority": 1,
     "bounds": {"x": 0, "y": 0, "width": 1280, "height": 720}},
    {"id": "title", "kind": "text", "required": true,
     "bounds": {"x": 50, "y": 50, "width": 700, "height": 160}},
    {"id": "glow", "kind": "image", "blend": "screen",
     "bounds": {"x": 800, "y": 300, "width": 400, "height": 400}}
  ]
}
