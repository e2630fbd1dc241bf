// Short ways to write designs in tests. Each layer is a strip across a canvas that's 100 wide.
import ./design { Blend, Bounds, Canvas, Design, Mask, Node, Opacity, Priority }

pub fn design_of(layers: [Node]) -> Design {
  Design { canvas: Canvas { width: 100, height: 10 }, layers }
}

pub fn strip(left: Int, right: Int) -> Bounds {
  Bounds { x: i32(left), y: 0, width: u32(right - left), height: 10 }
}

pub fn image(id: Str, left: Int = 0, right: Int = 100) -> Node {
  Node { ..group(id, []), kind: :image, bounds: strip(left, right) }
}

pub fn text(id: Str, left: Int = 0, right: Int = 100) -> Node {
  Node { ..image(id, left, right), kind: :text }
}

pub fn adjustment(id: Str) -> Node { Node { ..group(id, []), kind: :adjustment } }

pub fn group(id: Str, layers: [Node]) -> Node {
  Node { id, kind: :group, layers, bounds: none, blend: none, mask: none, content: none }
}

pub fn blended(blend: Blend, node: Node) -> Node { Node { ..node, blend } }
pub fn faded(opacity: Opacity, node: Node) -> Node { Node { ..node, opacity } }
pub fn ranked(priority: Priority, node: Node) -> Node { Node { ..node, priority } }
pub fn masked(node: Node, bounds: Bounds? = none) -> Node { Node { ..node, mask: Mask { bounds } } }
pub fn clipped(node: Node) -> Node { Node { ..node, clipped: true } }
pub fn hidden(node: Node) -> Node { Node { ..node, visible: false } }
pub fn opaque(node: Node) -> Node { Node { ..node, opaque: true } }
pub fn required(node: Node) -> Node { Node { ..node, required: true } }
