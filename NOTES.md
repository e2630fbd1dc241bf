# Notes

## Open questions about the spec
- **When can't a design meet the limit?** Any design fits if all of it is fused into one picture.
  So a layer can be marked `required`, and a design is refused when no plan within the limit keeps
  its required layers editable. A design that requires nothing is never refused.
- **Is a priority a rank or a weight?** It's taken as a rank: no number of lesser layers is worth
  one more important layer.
- **Which export, and which editor?** The spec names neither, so both formats are this program's own
  JSON. A "plain" layer has bounds and an opacity, and no mask, clipping, group or blend.
- **Is a layer visible if it paints nothing,** being off the canvas, masked away or fully
  transparent? It's taken as visible, and is placed like any other, so that nothing is dropped. So
  an adjustment with an opacity of 0 is still fused with all that's beneath it.
- **Can an adjustment read from outside its mask,** as a blur does? It's taken not to, so text just
  beside a masked blur stays editable, and its smear is missing from the handoff, against rule 5. The
  alternative fuses all that's within a masked adjustment's bounds, even for a change of color.
- **Does a layer that's clipped to a group show in the gaps between that group's layers?** It's taken
  to cover the whole rectangle around them. That never spoils the picture, but a layer in a gap can't
  move past it, which can cost a layer or refuse a design. The alternative is to track each piece.
- **Should a required layer that's hidden be an error?** It's left out like any hidden layer, and
  only the handoff's `hidden` says so.
- **Should a huge design get a quick answer or an exact one?** It gets an exact one, which can take
  minutes at the sizes in README.md. Giving up sooner would break rules 4 and 6.

## Rules that must always hold
1. Every layer that I can see in my design is in exactly one output layer, and no hidden one is.
2. Layers that overlap never change their stacking order.
3. A layer whose blend the editor lacks is always fused with what it blends into.
4. I never get more layers than the editor allows, or lose a layer that I required. If that can't be
   done, and only then, my design is refused and I'm told why.
5. The new layers, stacked up, look the same as my design.
6. A layer never loses its editability for the sake of less important ones, and I'm told of every
   layer that loses it.

## Other rules that a user would notice
- Layers overlap if their bounds share a pixel on the canvas, within their masks and clipping bases.
  Bounds that only touch don't overlap.
- Opaque layers, alone or side by side, keep an effect from what they hide. One doesn't count if it
  or a group around it has a blend, is clipped, or has an opacity or a mask that the effect isn't
  under too.
- Layers that overlap inside a group with an opacity or a mask are fused. The group's other layers
  stay apart, and each takes on its opacity or mask.
- A group with a blend other than `normal` or `pass_through` is fused whole. So is a layer with such
  a blend, together with all that's clipped to it.
- A blend that the editor has is left to it only if its layer or group is fused with nothing else,
  and isn't in an isolated group that has layers below it. Otherwise it counts as unsupported.
  If the bottom layer and a group that holds only it both have one, it gets its own.
- A layer whose unsupported blend has nothing to blend into can stay editable, as a normal layer.
- A masked image that stands alone counts as editable, even if it's required. Masked text or a
  masked shape doesn't.
- Among equal priorities, the plan keeps as many as it can, and then looks to the lower priorities.
  That search starts no new try after a fixed amount of work, so a design always gets the same plan.
- A layer that's caught between fused ones is blamed on effects that are enough to catch it. Others
  may catch it too, and are only named once those are gone.
- Spare layers keep renders apart from each other, starting from the top.
- A render is named `render-N`, with `_` added while a visible layer has that id. If none of it
  shows on the canvas, its bounds are empty.
- `--out` replaces its file, unless that's the design that was read, or an exact copy of it.
