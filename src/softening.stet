// Any adjustment may be a blur, which makes an opaque layer's edge translucent if it reads past
// that edge. Such a layer is softened, and no longer hides what's beneath it.
import ./design { Design }
import ./features { Feature }
import ./stack { Stack }
import ./visibility

pub fn drop_softened_solids(edit stack: Stack) {
  claim identical(stack, Stack { ..old stack, solids: stack.solids })
  claim every layer: Int {
    stack.has(:solid(layer))
      == ((old stack).has(:solid(layer)) and not is_softened(old stack, layer))
  }

  for effect in stack.effects {
    if effect.action is not :adjust { continue }

    blur = stack.layers[effect.start].area
    stack.solids.retain(solid => {
      not (effect.floor <= solid < effect.start and blur.straddles(stack.layers[solid].area))
    })
  }
}

pub spec fn is_softened(stack: Stack, layer: Int) -> Bool {
  any effect in stack.effects {
    effect.action is :adjust
      and effect.floor <= layer < effect.start
      and stack.layers.get(effect.start) is some(blur)
      and blur.area.straddles(stack.layers[layer].area)
  }
}

pub proof fn softens_alike(stack: Stack, design: Design, layer: Int) {
  require identical(stack.layers, visibility.visible_layers(design))
  require every feature: Feature { stack.has(feature) == features.is_declared(feature, design) }
  claim is_softened(stack, layer) == features.is_softened(layer, design)

  prove every effect in stack.effects {
    features.is_declared(:effect(effect.action, effect.floor, effect.start, effect.end), design)
  }
}
