# Notes

## Open questions about the spec
- Can the artist's program follow a render's `isolate`? Hidden clipping doesn't isolate a group, so
  hiding layers for a render can let a group's blend out onto what's beneath it. For now, such a render
  names the groups to set to `normal` first. Fusing them with their clipped layers would need no such
  step, but would cost editable layers and refuse some designs that fit.

## Rules that must always hold
1. Every layer that I can see in my design is in exactly one output layer, and no hidden one is.
2. Layers that overlap never change their stacking order.
3. A layer whose blend the editor lacks is always fused with what it blends into.
4. I never get more layers than the editor allows, or lose a layer that I required. If that can't be
   done, and only then, my design is refused and I'm told why.
5. The new layers, stacked up, look the same as my design, even if every adjustment is a blur, within
   the limits that README.md gives.
6. A layer never loses its editability for the sake of less important ones, and I'm told of every
   layer that loses it.
7. A rescue's advice is true. The revised design keeps every wanted layer editable, and differs from
   mine only by the printed changes and the required marks.
8. No change is needless or harsher than needed, and a rescue is refused only if no set of its
   changes works.
9. A rescue never overwrites my design, and never writes a handoff.
10. `--text-first` costs me nothing. The same layers stay editable, with the same content, and the
    renders have the same names and layers.
11. Hiding a clipped layer gives the same plan as deleting it.
12. Speed never costs me an editable layer, and never gets a design refused that fits. The one limit
    on a plan's search is that on ties, below, and I'm told when it's reached.

## Other rules that a user would notice
- A design is refused only for its `required` layers. One that requires nothing always fits, if need
  be as one picture.
- A priority is a rank: no number of lesser layers is worth one more important layer.
- Both formats are this program's own JSON. A "plain" layer has bounds and an opacity, and no mask,
  clipping, group or blend.
- A layer that paints nothing, being off the canvas, masked away or fully transparent, is still
  placed like any other. So an adjustment with an opacity of 0 is fused with all that's beneath it.
- A layer that's clipped to a group covers the whole rectangle around that group's layers, gaps too.
- A clipped group that's visible isolates its base, even if it's empty or its layers are all hidden.
- A hidden layer still has to be valid. If it's clipped, it needs a base that isn't an adjustment.
- A required layer that's hidden is left out without error, and only the handoff's `hidden` says so.
- Whether a design fits is settled exactly, however long that takes, and so is its rescue. Only the
  count in a refusal gives up, after a fixed amount of work, so a design always gets the same words.
- Layers overlap if their bounds share a pixel on the canvas, within their masks and clipping bases.
  Bounds that only touch don't overlap.
- Opaque layers, alone or side by side, keep an effect from what they hide. One doesn't count if it
  or a group around it has a blend, is clipped, or has an opacity or a mask that the effect isn't
  under too.
- Any adjustment may be a blur. So an opaque layer hides nothing, from any effect, if an adjustment
  above it overlaps it and also covers a pixel outside it. Only pixels on the canvas, within masks and
  clipping bases, count, and only an adjustment that no group or clipping keeps from the layer.
- Inside a clipped group, an adjustment acts on the layers under its bounds, even where they lie
  outside the group's base. Masks, and clipping within the group, still count.
- Layers that overlap inside a group with an opacity or a mask are fused. The group's other layers
  stay apart, and each takes on its opacity or mask.
- A group with a blend other than `normal` or `pass_through` is fused whole. So is a layer with such
  a blend, together with all that's clipped to it.
- But a clipped group with a blend may be split between renders, since the picture is the same.
- A blend that the editor has is left to it only if its layer or group is fused with nothing else,
  and isn't in an isolated group that has layers below it. Otherwise it counts as unsupported.
  If the bottom layer and a group that holds only it both have one, it gets its own.
- A layer whose unsupported blend has nothing to blend into can stay editable, as a normal layer.
- A masked image that stands alone counts as editable, even if it's required. Masked text or a
  masked shape doesn't.
- Among equal priorities, the plan keeps as many as it can, and then looks to the lower priorities.
  That search starts no new try after a fixed amount of work, so a design always gets the same plan.
- A layer that's caught between fused ones is blamed on effects that are enough to catch it. Others
  may catch it too, and are only named once those are gone.
- Spare layers keep renders apart from each other, starting from the top.
- With `--text-first`, text stops beneath whatever overlaps it, and the other layers keep their order.
- With `--text-first`, text passes a render if none of the render's layers overlaps it, even within
  the render's bounds. Text that's held back holds back only the text beneath it that it overlaps.
  Text layers that end up next to each other keep their order.
- A render is named `render-N`, with `_` added while a visible layer has that id. If none of it
  shows on the canvas, its bounds are empty.
- `--out` and `--revised` replace their file, unless that's the design that was read, or an exact
  copy of it.
- In a rescue, what's visible, a finish or the lowest in its list goes by the design as it was given.
  A group with no visible contents is a finish, so nothing is lowered beneath it.
- If several sets of changes qualify, a rescue is gentlest to the id that stands first in the design,
  then to the next, and so on.
- In a printed change, every control character or direction mark in an id is a JSON escape.
- The limit that a refused rescue names is the least at which any set of changes works.
- A revised design has each field as it was written, but for those that changed. It's indented anew.
