# Notes

## Open questions about the spec
- **When can't a design meet the limit?** Any design fits if all of it is fused into one picture.
  So a layer can be marked `required`, and a design is refused when no plan within the limit keeps
  its required layers editable. A design that requires nothing is never refused.
- **Is a priority a rank or a weight?** It's taken as a rank: no number of lesser layers is worth
  one more important layer.
- **Which export, and which editor?** The spec names neither, so both formats are this program's own
  JSON. A "plain" layer has bounds and an opacity, and no mask, clipping, group or blend.
- **Is a layer visible if it paints nothing,** being off the canvas, masked away or fully
  transparent? It's taken as visible, and is placed like any other, so that nothing is dropped.

## Rules that must always hold
1. Every layer that I can see in my design is in exactly one output layer, and no hidden one is.
2. Layers that overlap never change their stacking order.
3. A layer whose blend the editor lacks is always fused with what it blends into.
4. I never get more layers than the editor allows, or lose a layer that I required. If that can't be
   done, and only then, my design is refused and I'm told why.
5. The new layers, stacked up, look the same as my design.
6. A layer never loses its editability for the sake of less important ones, and I'm told of every
   layer that loses it.

## Other rules that a user would notice
- Layers overlap if their bounds share a pixel on the canvas, within their masks and clipping bases.
  Bounds that only touch don't overlap. A base that's a group counts as the rectangle around its
  layers.
- Opaque layers, alone or side by side, keep an effect from what they hide. One doesn't count if it
  or a group around it has a blend, is clipped, or has an opacity or a mask that the effect isn't
  under too.
- Layers that overlap inside a group with an opacity or a mask are fused. The group's other layers
  stay apart, and each takes on its opacity or mask.
- A group with a blend other than `normal` or `pass_through` is fused whole. So is a layer with such
  a blend, together with all that's clipped to it.
- A blend that the editor has is left to it only if its layer or group is fused with nothing else,
  and isn't in an isolated group that has layers below it. Otherwise it counts as unsupported.
- A layer whose unsupported blend has nothing to blend into can stay editable, as a normal layer.
- A masked image that stands alone counts as editable, even if it's required. Masked text or a
  masked shape doesn't.
- Among equal priorities, the plan keeps as many as it can, and then looks to the lower priorities.
  That search stops after a fixed amount of work, so a design always gets the same plan.
- Spare layers keep renders apart from each other, starting from the top.
- A render is named `render-N`, with `_` added while a visible layer has that id. If none of it
  shows on the canvas, its bounds are empty.
- `--out` replaces its file, unless that's the design that was read, or an exact copy of it.
