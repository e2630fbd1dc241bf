import ./design { Node }
import ./flattening { flatten }
import ./sketch {
  adjustment, blended, blur, clipped, design_of, faded, group, hidden, image, masked, opaque, strip,
}

// Whether the card, from 20 to 30, still hides what's beneath it with these layers above it.
fn stays_solid(above: [Node]) -> Bool {
  card: List<Node> = [opaque(image("card", 20, 30))]
  flatten(design_of(card + above)).solids.has(0)
}

test "an opaque layer hides nothing once an adjustment lies across its edge" {
  expect not stays_solid([each(blur(20, 31), blur(29, 40), adjustment("blur"))])
  expect not stays_solid([group("g", [faded(0.0, blur(19, 30))])])
  expect stays_solid([each(blur(20, 30), blur(22, 28), blur(30, 40), hidden(blur(0, 100)))])
}

test "an adjustment softens nothing beyond its mask, its base or its group" {
  wide = blur(0, 100)
  expect stays_solid([each(masked(wide, strip(20, 30)), masked(group("g", [wide]), strip(20, 30)))])
  expect stays_solid([each(clipped(wide), clipped(group("g", [wide])))])
  expect stays_solid([blended(:normal, group("g", [wide]))])
  expect stays_solid([image("face"), clipped(wide)])
}
