// The parts of a 1280 by 720 thumbnail, for the tests that run main. All of them lie on the photo,
// and the title lies on the plate. No others overlap.
import json
import ./design { Bounds, Canvas, Design, Node }
import ./sketch { group, image, opaque, ranked, shape, text }

// Returns the design as JSON.
pub fn on_canvas(width: u32, height: u32, layers: [Node]) -> Text {
  json.encode_deep(Design { canvas: Canvas { width, height }, layers }) catch _ {
    panic("it isn't deep")
  }
}

pub fn thumbnail(layers: [Node]) -> Text { on_canvas(1280, 720, layers) }

pub fn placed(node: Node, x: i32, y: i32, width: u32, height: u32) -> Node {
  Node { ..node, bounds: Bounds { x, y, width, height } }
}

// An image that fills the thumbnail.
pub fn whole(id: Str) -> Node { placed(image(id), x: 0, y: 0, width: 1280, height: 720) }

pub fn photo() -> Node { ranked(3, opaque(whole("photo"))) }

pub fn face() -> Node {
  ranked(9, placed(image("face"), x: 800, y: 140, width: 460, height: 580))
}

pub fn logo() -> Node {
  ranked(5, placed(image("logo"), x: 1160, y: 20, width: 100, height: 100))
}

pub fn plate() -> Node {
  ranked(2, placed(shape("plate"), x: 30, y: 30, width: 740, height: 200))
}

pub fn price() -> Node {
  ranked(1, placed(text("price"), x: 50, y: 260, width: 300, height: 100))
}

pub fn arrow() -> Node {
  ranked(4, placed(shape("arrow"), x: 500, y: 400, width: 200, height: 140))
}

pub fn title() -> Node {
  content = json.RawJson.read_json(`{"text":"IT ERUPTED"}`)
  Node { ..placed(text("title"), x: 50, y: 50, width: 700, height: 160), priority: 10, content }
}

pub fn words() -> Node { group("words", [plate(), title()]) }
