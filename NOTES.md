# Notes

## Rules that must always hold
1. Every layer that I can see in my design is in exactly one output layer, and no hidden one is.
2. Layers that overlap never change their stacking order.
3. A layer whose blend the editor lacks is always fused with what it blends into.
4. I never get more layers than the editor allows, or lose a layer that I required. If that can't be
   done, and only then, my design is refused and I'm told why. So one that requires nothing always
   fits, if need be as one picture.
5. The new layers, stacked up, look the same as my design, even if every adjustment is a blur, within
   the limits that README.md gives.
6. A layer never loses its editability for the sake of less important ones, and I'm told of every
   layer that loses it.
7. A rescue's advice is true. The revised design keeps every wanted layer editable, and differs from
   mine only by the printed changes and the required marks.
8. No change is needless or harsher than needed. A rescue is refused only if no set of its changes
   works, and any limit that it names is the least at which one does.
9. A rescue never overwrites my design, and never writes a handoff.
10. `--text-first` costs me nothing. The same layers stay editable, with the same content, and the
    renders have the same names and layers.
11. Hiding a clipped layer gives the same plan as deleting it.
12. Speed never costs me an editable layer, and never gets a design or a rescue refused that would
    fit. Only two searches give up, the one among equal priorities and the count in a refusal, and I'm
    told when they do. Each stops after a fixed amount of work, so a design always gets the same answer.

## Other rules that a user would notice

### Reading a design
- A layer that paints nothing, being off the canvas, masked away or fully transparent, is placed like
  any other. So an adjustment with an opacity of 0 is fused with all that's beneath it.
- A hidden layer has to be valid too. If it's clipped, it needs a base that isn't an adjustment.
- A layer that's clipped to a group covers the whole rectangle around that group's layers, gaps too.
- A clipped group that's visible isolates its base, even if it's empty or its layers are all hidden.

### Fusing
- An opaque layer hides nothing from an effect if it or a group around it has a blend, is clipped, or
  has an opacity or a mask that the effect isn't under too.
- An adjustment lies across an opaque layer's edge if it covers a pixel of that layer and one outside
  it. Only pixels on the canvas, within masks and clipping bases, count, and only an adjustment that
  no group or clipping keeps from the layer.
- In a group with an opacity or a mask, the layers that overlap no other stay apart, and each takes
  on that opacity or mask.
- A layer with a blend other than `normal` is fused with all that's clipped to it.
- A layer whose unsupported blend has nothing to blend into can stay editable, as a normal layer.
- If the bottom layer and a group that holds only it both have a blend that the editor has, the layer
  gets its own.

### Choosing and reporting
- Among equal priorities, the plan keeps as many as it can, and then looks to the lower priorities.
- Spare layers keep renders apart from each other, starting from the top.
- A layer that's caught between fused ones is blamed on effects that are enough to catch it. Others
  may catch it too, and are only named once those are gone.
- A render is named `render-N`, with `_` added while a visible layer has that id. If none of it
  shows on the canvas, its bounds are empty.

### Rescuing
- What's visible, a finish or the lowest in its list goes by the design as it was given. A group with
  no visible contents is a finish, so nothing is lowered beneath it.
- If several sets of changes qualify, a rescue is gentlest to the id that stands first in the design,
  then to the next, and so on.
- In a printed change, every control character or direction mark in an id is a JSON escape.
- A revised design has each field as it was written, but for those that changed. It's indented anew.
