// The artist's export: a tree of layers and groups, listed from the bottom to the top.
import json { Json }
import ./area { Area }

pub type Kind = text | shape | image | adjustment | group

pub type Blend =
  | normal
  | pass_through
  | darken
  | multiply
  | color_burn
  | linear_burn
  | darker_color
  | lighten
  | screen
  | color_dodge
  | linear_dodge
  | lighter_color
  | overlay
  | soft_light
  | hard_light
  | vivid_light
  | linear_light
  | pin_light
  | hard_mix
  | difference
  | exclusion
  | subtract
  | divide
  | hue
  | saturation
  | color
  | luminosity

pub type Id = Text where not it.is_empty(), "can't be empty"
pub type Opacity = F64 where 0.0 <= it <= 1.0, "must be from 0 to 1"
pub type Priority = Int where it >= 0

pub data Canvas { width: u32, height: u32 } where width > 0 and height > 0, "can't be empty"

pub data Bounds { x: i32, y: i32, width: u32, height: u32 }

// A mask hides all that's outside its bounds, and any amount of what's inside them.
pub data Mask { bounds: Bounds? }

pub data Node {
  id: Id,
  kind: Kind,
  bounds: Bounds?,
  visible: Bool = true,
  opacity: Opacity = 1.0,
  blend: Blend?,
  mask: Mask?,
  clipped: Bool = false,
  opaque: Bool = false,
  priority: Priority = 0,
  required: Bool = false,
  content: json.RawJson?,
  layers: List<Node> = [],
}

pub data Design { canvas: Canvas, layers: List<Node> }

pub Design is Json

pub table Mistake   | message: Str {
  repeated_id       | "has the same id as another"
  no_bounds         | "needs bounds"
  layers_in_a_layer | "has layers, so its kind has to be group"
  passes_through    | "isn't a group, so its blend can't be pass_through"
  field_of_a_layer  | "is a group, so bounds, opaque, priority, required and content go on its layers"
  opaque_adjustment | "is an adjustment, so it can't be opaque"
  no_base           | "is clipped, but has no layer beneath it in its group"
  adjustment_base   | "is clipped to an adjustment, which has no pixels of its own"
}

pub data InvalidLayer { id: Text, mistake: Mistake }

pub fn Canvas.area(self) -> Area {
  claim every x: Int, y: Int {
    result.has_pixel(x, y) == (0 <= x < @width and 0 <= y < @height)
  }

  Area { left: 0, top: 0, right: @width, bottom: @height }
}

pub fn Bounds.area(self) -> Area {
  claim every x: Int, y: Int {
    result.has_pixel(x, y) == (0 <= x - @x < @width and 0 <= y - @y < @height)
  }

  Area { left: @x, top: @y, right: Int(@x) + @width, bottom: Int(@y) + @height }
}

// Whether the result depends on what's beneath, beyond just covering it.
pub fn Blend.mixes(self) -> Bool { self is not :normal | :pass_through }

pub fn Node.blend_mode(self) -> Blend {
  @blend else if @kind is :group { :pass_through } else { :normal }
}

pub fn Node.is_or_holds(self, id: Str) -> Bool {
  @id == id or @layers.any(inner => inner.is_or_holds(id))
}

// Returns where the run of clipped siblings just above this one ends.
pub fn end_of_clipped(siblings: [Node], at: Int) -> Int {
  require 0 <= at < siblings.size
  claim at < result <= siblings.size
  claim every above in at + 1..result { siblings[above].clipped }
  claim result == siblings.size or not siblings[result].clipped

  var end = at + 1
  while end < siblings.size and siblings[end].clipped { end += 1 }
  end
}

// Changes each layer and group, at any depth.
pub fn change_all(edit siblings: List<Node>, change: fn(edit Node)) {
  for edit node in siblings {
    change(edit node)
    change_all(edit node.layers, change)
  }
}

// The ids of all the layers in these nodes, at any depth, whether they're visible or not.
pub spec fn layer_ids(siblings: [Node]) -> [Text] { siblings.flat_map(node => node.layer_ids()) }

pub spec fn Node.layer_ids(self) -> [Text] {
  own: [Text] = if @kind is :group { [] } else { [@id] }
  own + layer_ids(@layers)
}

pub spec fn Node.has_no_stray_layers(self) -> Bool {
  (@kind is :group or @layers.size == 0) and every inner in @layers { inner.has_no_stray_layers() }
}

// An id names one layer at most, and only groups hold layers.
pub spec fn Design.is_well_formed(self) -> Bool {
  (every id: Text { layer_ids(@layers).count_of(id) <= 1 })
    and every node in @layers { node.has_no_stray_layers() }
}

// The set has gained each of these ids, none of which it had, and none of which is repeated.
spec fn are_new(added: [Text], before: Set<Text>, after: Set<Text>) -> Bool {
  every id: Text {
    (if before.has(id) { after.has(id) })
      and added.count_of(id) <= if after.has(id) and not before.has(id) { 1 } else { 0 }
  }
}

fn Node.mistake(self) -> Mistake? {
  if @kind is :group {
    is_bare = @bounds is none and @content is none and @priority == 0 and not (@opaque or @required)
    return if is_bare { none } else { :field_of_a_layer }
  }

  if not @layers.is_empty() { return :layers_in_a_layer }
  if @blend_mode() is :pass_through { return :passes_through }
  if @kind is :adjustment and @opaque { return :opaque_adjustment }
  if @kind is not :adjustment and @bounds is none { return :no_bounds }
  none
}

fn validate(siblings: [Node], edit ids: Set<Text>) {
  claim if succeeds { are_new(layer_ids(siblings), old ids, ids) }
  claim if succeeds {
    every node in siblings { node.has_no_stray_layers() }
  }

  var base_kind: Kind? = none
  for at, node in siblings {
    invariant are_new(layer_ids(siblings[..at]), old ids, ids)

    id = node.id
    if not ids.add(id) { fail InvalidLayer { id, mistake: :repeated_id } }
    if node.mistake() is some(mistake) { fail InvalidLayer { id, mistake } }

    if not node.clipped {
      base_kind = node.kind
    } else if base_kind is none {
      fail InvalidLayer { id, mistake: :no_base }
    } else if base_kind is some(:adjustment) {
      fail InvalidLayer { id, mistake: :adjustment_base }
    }

    validate(node.layers, edit ids)
  }
}

// An unknown field is an error, since a misspelled blend or mask would spoil the picture unnoticed.
pub fn parse(source: [u8]) -> Design {
  claim if succeeds { result.is_well_formed() }

  design = json.decode_strict<Design>(source, accepts_non_finite: false)
  var ids = Set<Text>()
  validate(design.layers, edit ids)
  design
}
