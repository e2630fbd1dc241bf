# Notes

## Open questions about the spec
- **When can't a design meet the limit?** Any design fits if all of it is fused into one picture.
  So a layer can be marked `required`, and a design is refused when no plan within the limit keeps
  its required layers editable. A design that requires nothing is never refused.
- **Is a priority a rank or a weight?** It's taken as a rank: no number of lesser layers is worth
  one more important layer.
- **Which export, and which editor?** The spec names neither, so both formats are this program's own
  JSON. A "plain" layer has bounds and an opacity, and no mask, clipping, group or blend.
- **Is a layer visible if it paints nothing,** being off the canvas, masked away or fully
  transparent? It's taken as visible, and is placed like any other, so that nothing is dropped.

## Rules that must always hold
1. Every layer that I can see in my design is in exactly one output layer, and no hidden one is.
2. Layers that overlap never change their stacking order.
3. A layer whose blend the editor lacks is always fused with what it blends into.
4. I never get more layers than the editor allows, or lose a layer that I required. If that can't be
   done, and only then, my design is refused and I'm told why.
5. The new layers, stacked up, look the same as my design.
6. A layer never loses its editability for the sake of less important ones, and I'm told of every
   layer that loses it.
