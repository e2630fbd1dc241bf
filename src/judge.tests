// Says which plans a design allows, by the rules in NOTES.md. It reads only the design's tree, a
// pixel at a time. It has to share no code with the program, or a slip there would move it too.
import ./design { Blend, Bounds, Design, Node }
import ./editor { Editor }

type Pixel = (Int, Int)

// A layer, or a group around it. Its base is what it's clipped to, or else itself.
data Step { node: Node, base: Node, is_in_clipping: Bool }

// A visible layer. Its path leads from the outermost group to the layer itself.
pub data Leaf { path: List<Step>, node: Node, pixels: List<Pixel> }

// These two layers have to be fused, unless the editor can apply the blend to just its `members`.
pub data Pair { upper: Int, lower: Int, blend: Blend? = none, members: List<Int> = [] }

pub data Judge {
  canvas: List<Pixel> = [],
  leaves: List<Leaf> = [],
  overlaps: List<(Int, Int)> = [],  // The upper layer comes first.
  backdrops: List<Pair> = [],
  groupings: List<Pair> = [],
}

pub fn judge_of(source: Design) -> Judge {
  var judge = Judge {}
  for x in 0..source.canvas.width {
    for y in 0..source.canvas.height { judge.canvas.push((Int(x), Int(y))) }
  }

  for path in visible_paths(source.layers, []) {
    pixels = judge.pixels_of(path, unclipped_steps: 0)
    judge.leaves.push(Leaf { path, node: path[path.size - 1].node, pixels })
  }

  for upper in 0..judge.leaves.size {
    for lower in 0..upper { judge.add_pair(upper, lower) }
  }

  judge
}

// `outputs` has to have each layer once, and each of its lists has to be in order.
pub fn Judge.allows(self, target: Editor, outputs: [List<Int>]) -> Bool {
  var places = List.filled(@leaves.size, 0)
  for place, output in outputs {
    for layer in output { places[layer] = place }
  }

  outputs.size <= target.max_layers
    and @overlaps.all(((upper, lower)) => places[upper] >= places[lower])
    and @groupings.all(pair => places[pair.upper] == places[pair.lower])
    and @backdrops.all(pair => {
      places[pair.upper] == places[pair.lower]
        or (pair.blend is some(blend)
          and target.blends.has(blend)
          and outputs[places[pair.upper]] == pair.members)
    })
    and every layer, leaf in @leaves {
      not leaf.node.required or (outputs[places[layer]].size == 1 and leaf.is_editable_alone())
    }
}

pub fn Leaf.is_editable_alone(self) -> Bool {
  @node.kind is not :adjustment
    and @path.all(
      step => not step.node.clipped and (step.node.mask is none or @node.kind is :image)
    )
}

fn visible_paths(siblings: [Node], outer: [Step]) -> List<List<Step>> {
  var paths = List<List<Step>>()
  for at, node in siblings {
    base = siblings[..at + 1].last_where(other => not other.clipped) else panic("it has no base")
    if not (node.visible and base.visible) { continue }

    is_in_clipping = node.clipped or any next in at + 1..siblings.size {
      siblings[next].visible and siblings[at + 1..next + 1].all(other => other.clipped)
    }

    path = outer + [Step { node, base, is_in_clipping }]
    if node.kind is :group {
      paths.append(visible_paths(node.layers, path))
    } else {
      paths.push(path)
    }
  }

  paths
}

// Where the layer at the end of this path shows, if its first steps aren't clipped to their bases.
fn Judge.pixels_of(self, path: [Step], unclipped_steps: Int) -> List<Pixel> {
  var pixels = copy @canvas
  for depth, step in path {
    pixels.retain(
      pixel => is_within(step.node.bounds, pixel) and is_within(step.node.mask?.bounds, pixel)
    )
    if depth < unclipped_steps or not step.node.clipped { continue }

    // What's clipped to a group may show anywhere in the rectangle around that group's layers.
    base = @leaves.filter(leaf => leaf.is_in(step.base)).flat_map(leaf => {
      if unclipped_steps == 0 { copy leaf.pixels } else { @pixels_of(leaf.path, unclipped_steps) }
    })

    pixels.retain(((x, y)) => {
      base.any(other => other.0 <= x)
        and base.any(other => other.0 >= x)
        and base.any(other => other.1 <= y)
        and base.any(other => other.1 >= y)
    })
  }

  pixels
}

fn is_within(bounds: Bounds?, pixel: Pixel) -> Bool {
  box = bounds else return true
  0 <= pixel.0 - box.x < box.width and 0 <= pixel.1 - box.y < box.height
}

fn mixing_blend(node: Node) -> Blend? {
  if node.blend == :normal or node.blend == :pass_through { none } else { node.blend }
}

fn is_faded(node: Node) -> Bool { node.opacity != 1.0 or node.mask is not none }

fn Step.is_isolated(self) -> Bool {
  @is_in_clipping or (@node.blend else :pass_through) != :pass_through
}

fn Leaf.is_in(self, node: Node) -> Bool { @path.any(step => step.node.id == node.id) }

fn Leaf.is_in_or_on(self, base: Node) -> Bool { @path.any(step => step.base.id == base.id) }

fn Leaf.is_solid_under(self, upper: Leaf) -> Bool {
  @node.opaque
    and not @path.any(
      step => (is_faded(step.node) and not upper.is_in(step.node))
        or step.node.clipped
        or mixing_blend(step.node) is not none
    )
}

fn Judge.find_all(self, is_wanted: fn(Leaf) -> Bool) -> List<Int> {
  List.filled_by(@leaves.size, layer => layer).filter(layer => is_wanted(@leaves[layer]))
}

// Whether no group or clipping keeps the upper layer, if it's an adjustment, from the lower one.
fn Leaf.can_adjust(self, lower: Leaf) -> Bool {
  own = @path[@path.size - 1]
  @node.kind is :adjustment
    and (not own.node.clipped or lower.is_in_or_on(own.base))
    and @path[..@path.size - 1].all(step => not step.is_isolated() or lower.is_in(step.node))
}

fn Judge.is_softened(self, layer: Int) -> Bool {
  leaf = @leaves[layer]
  @leaves[layer + 1..].any(upper => {
    upper.can_adjust(leaf)
      and upper.pixels.any(pixel => leaf.pixels.has(pixel))
      and upper.pixels.any(pixel => not leaf.pixels.has(pixel))
  })
}

// Whether the upper layer, as one of these members, lies on the lower with nothing solid between.
fn Judge.lies_on(self, upper: Int, lower: Int, members: [Int]) -> Bool {
  lower < members[0] and @leaves[upper].pixels.any(pixel => {
    @leaves[lower].pixels.has(pixel) and not any between in lower + 1..members[0] {
      @leaves[between].is_solid_under(@leaves[upper])
        and @leaves[between].pixels.has(pixel)
        and not @is_softened(between)
    }
  })
}

// Whether an adjustment in a clipped group has the lower layer under its bounds, on the base or
// not.
fn Judge.reads_in_clipped_group(self, upper: Leaf, lower: Leaf) -> Bool {
  groups = upper.path[..upper.path.size - 1]
  upper.can_adjust(lower)
    and groups.any(step => step.node.clipped)
    and @pixels_of(upper.path, groups.size)
      .any(pixel => @pixels_of(lower.path, groups.count(step => lower.is_in(step.node))).has(pixel))
}

fn Judge.add_pair(edit self, upper: Int, lower: Int) {
  top = copy @leaves[upper]
  bottom = copy @leaves[lower]
  do_overlap = top.pixels.any(pixel => bottom.pixels.has(pixel))
  if do_overlap { @overlaps.push((upper, lower)) }

  pair = Pair { upper, lower }
  if @reads_in_clipped_group(top, bottom) { @backdrops.push(pair) }

  for depth, step in top.path {
    if do_overlap and is_faded(step.node) and bottom.is_in(step.node) { @groupings.push(pair) }
    if step.node.clipped and bottom.is_in_or_on(step.base) {
      if @lies_on(upper, lower, @find_all(leaf => leaf.is_in(step.node))) { @backdrops.push(pair) }
    }

    walls = top.path[..depth].filter(outer => outer.is_isolated())
    if not walls.all(wall => bottom.is_in(wall.node)) { continue }

    if step.base.kind is :adjustment {
      if @lies_on(upper, lower, [upper]) { @backdrops.push(pair) }
    } else if mixing_blend(step.base) is some(blend) {
      members = @find_all(leaf => leaf.is_in_or_on(step.base))
      if members.has(lower) { @groupings.push(pair) }
      if not @lies_on(upper, lower, members) { continue }

      is_confined = not walls.all(wall => @leaves[0].is_in(wall.node))
      @backdrops.push(if is_confined { pair } else { Pair { ..pair, blend, members } })
    }
  }
}
