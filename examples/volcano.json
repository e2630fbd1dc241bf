{
  "canvas": {"width": 1280, "height": 720},
  "layers": [
    {"id": "scene", "kind": "group", "layers": [
      {"id": "sky", "kind": "image", "priority": 2, "bounds": {"x": 0, "y": 0, "width": 1280, "height": 720}},
      {"id": "volcano", "kind": "image", "priority": 3, "bounds": {"x": 300, "y": 200, "width": 700, "height": 520}},
      {"id": "grade", "kind": "adjustment"}
    ]},
    {"id": "presenter", "kind": "group", "layers": [
      {"id": "outline", "kind": "shape", "bounds": {"x": 830, "y": 110, "width": 450, "height": 610}},
      {"id": "face", "kind": "image", "priority": 9, "mask": {}, "content": {"file": "face.png"},
       "bounds": {"x": 840, "y": 120, "width": 440, "height": 600}}
    ]},
    {"id": "inset", "kind": "group", "layers": [
      {"id": "map", "kind": "image", "priority": 4, "opaque": true, "bounds": {"x": 40, "y": 440, "width": 280, "height": 240}},
      {"id": "paper", "kind": "image", "blend": "multiply", "bounds": {"x": 40, "y": 440, "width": 280, "height": 240}},
      {"id": "pin", "kind": "shape", "priority": 5, "bounds": {"x": 160, "y": 520, "width": 40, "height": 60}}
    ]},
    {"id": "words", "kind": "group", "layers": [
      {"id": "banner", "kind": "shape", "priority": 1, "bounds": {"x": 30, "y": 30, "width": 760, "height": 170}},
      {"id": "scratches", "kind": "image", "clipped": true, "bounds": {"x": 0, "y": 0, "width": 1280, "height": 720}},
      {"id": "old-title", "kind": "text", "visible": false, "bounds": {"x": 50, "y": 50, "width": 720, "height": 130}},
      {"id": "title", "kind": "text", "required": true, "content": {"text": "IT ERUPTED", "font": "Anton"},
       "bounds": {"x": 50, "y": 50, "width": 720, "height": 130}},
      {"id": "subtitle", "kind": "text", "priority": 8, "content": {"text": "while we filmed", "font": "Anton"},
       "bounds": {"x": 50, "y": 210, "width": 400, "height": 70}}
    ]},
    {"id": "glow", "kind": "image", "blend": "screen", "bounds": {"x": 520, "y": 210, "width": 280, "height": 240}},
    {"id": "sparks", "kind": "image", "bounds": {"x": 600, "y": 140, "width": 200, "height": 200}},
    {"id": "arrow", "kind": "shape", "priority": 5, "bounds": {"x": 400, "y": 320, "width": 180, "height": 120}},
    {"id": "logo", "kind": "image", "priority": 6, "opacity": 0.8, "content": {"file": "logo.png"},
     "bounds": {"x": 1160, "y": 20, "width": 100, "height": 100}}
  ]
}
