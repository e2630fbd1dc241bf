# layerfit

Fits an elaborate layered thumbnail into an editor that allows only a few plain layers. It works out
which layers have to be fused and which can move past each other, so that the important text and
pictures stay editable. It plans the renders, and the artist's own program paints them.

## Running it
Build it with `stet build`, which writes `tmp/main`.

    tmp/main examples/volcano.json                        # print the new layers and what's lost
    tmp/main examples/volcano.json --out tmp/handoff.json # and save the handoff
    tmp/main examples/volcano.json --max-layers 6         # the limit is 12 by default
    tmp/main examples/volcano.json --blend multiply --blend screen  # blends that the editor has
    tmp/main - --out - < examples/volcano.json            # print the handoff and no summary

It exits with 0 if the design fits, 1 if it's refused, 2 for bad input and 3 if it can't write.
A refusal writes no handoff, and gives the reason:

    $ tmp/main examples/volcano.json --max-layers 2
    layerfit: refused: keeping "title" editable takes 3 layers, and the limit is 2

## The design
It's JSON with a `canvas` (`width`, `height`) and its `layers`, **from the bottom to the top**, as in
[examples/volcano.json](examples/volcano.json). A field that isn't listed here is an error.

| Field | Default | Meaning |
|-|-|-|
| `id` | | A name that no other layer or group has. |
| `kind` | | `text`, `shape`, `image`, `group`, or `adjustment` for any effect that changes what's beneath it. |
| `bounds` | | `x`, `y`, `width` and `height` in whole pixels, around all that the layer paints or reads, shadows and blurs included. An adjustment without them covers the canvas. |
| `layers` | none | What a group holds. |
| `visible` | `true` | Hiding a layer or group also hides what's in it or clipped to it. |
| `opacity` | `1` | From 0 to 1. |
| `blend` | `normal` | A usual mode such as `multiply` or `soft_light` (`--help` lists them, with `-` for `_`). A group's default is `pass_through`. With any other, or with clipping, its layers act only on each other. |
| `mask` | none | `{}`, or `{"bounds": …}` if it hides all that's outside those. Over a blur, they have to hold all that it reads too. |
| `clipped` | `false` | It shows only on the nearest unclipped layer or group beneath it in the same list. |
| `opaque` | `false` | It fills its bounds completely, so a blend above it needn't be fused with what it hides. |
| `priority` | `0` | A whole number from 0 up. A higher one outranks any number of lower ones. |
| `required` | `false` | Refuse the design unless this layer stays editable. |
| `content` | none | Any JSON, such as the words and the font. A layer that isn't rendered keeps it. |

A group can't have `bounds`, `opaque`, `priority`, `required` or `content`.

## The handoff
- `document` is the new layer document: the canvas, and plain layers from the bottom to the top.
- `renders` lists the layers to render together. For each, hide every other layer of the design
  (but no group), export its `bounds` on a transparent background, and use that picture for the
  document's layer with the same `id`.
- `editability` says which output each visible layer went to, and its `state`, with a `reason` for
  any loss: `editable`, `mask_applied` (an image that's still its own layer), `rasterized` or `fused`.
- `hidden` lists the layers that were left out.
- `is_best` is false if there were too many ties between priorities to try them all.

## What's proved, and what's tested
**Checked on every run.** The planner isn't proved. Each plan goes through a separate check, and one
that fails stops the program before anything is written. So the rules below hold of any handoff that
you get, but it's only tested that you get one.

**Proved, given that check,** of the design that was read, the options that were given and the
handoff that's delivered ([src/promises.stet](src/promises.stet) has the rules):
- Each visible layer is in exactly one output layer, and nothing else is in any.
- Two layers whose areas share a pixel keep their stacking order, in a render's list too.
- A blend, an adjustment or a clipped layer is fused with every layer within its reach that it shares
  a pixel with, unless an opaque layer lies between them there. The one exception is a blend that the
  editor has, which is fused with nothing else and isn't in an isolated group with layers below it.
- A group with a blend is fused whole, and so are layers that overlap in a faded or masked group.
- The limit is met. A required layer is kept as it is, or is a masked image that's rendered alone.
- A kept layer has its own kind, bounds and content, and its opacity times its groups'. A render's
  bounds crop none of its layers. An output layer has a blend only if that was left to the editor.
- `editability` has each visible layer's output and true state, and a reason for any loss. `hidden`
  lists all the other layers.

**Also proved.** The check turns down a plan only if it breaks one of those rules, or has an empty or
unsorted output. A design with two layers of the same id is rejected. The command saves nothing
unless the planner returned a plan.

**Where the proofs stop.** They begin once the JSON has been read, and end before it's written. They
say nothing of crashes or time. What's visible, where it shows and how far an effect reaches are
defined in [src/visibility.stet](src/visibility.stet) and [src/features.stet](src/features.stet), and
it isn't proved that an art program would agree with those.

**Only tested.**
- That a handoff looks the same as its design. Thousands of random designs go through JSON, and they
  and their handoffs are painted and compared pixel by pixel, with the normal, multiply and screen
  blends. No real art program or editor has been tried.
- That the planner always finds a plan that passes, unless there's none and the design is refused.
  Also that no plan keeps more important layers when `is_best` is true, and that even when it's false
  no layer is lost for less important ones. Small designs are compared with a search of every plan,
  whose judge reads the design's tree and shares no code with the program.
- That a reason is true. In random designs, the effects that it blames have to fuse the layer even
  with all the others taken away.
- Reading and writing the JSON, the summary, that `--out` never overwrites the design, and that a
  crash never leaves half a handoff.

## How long it takes
`slow/timing.py` fits scattered layers into a dozen, with `--blend multiply`. These are its times on
one machine, and not limits.

| Layers | Share that multiply | Designs | Median | Slowest |
|-|-|-|-|-|
| 200 | none | 135 | 0.01 s | 0.9 s |
| 200 | 30% to 90% | 405 | 0.01 s | 1.9 s |
| 10,000 | none | 9 | 8 s | 17 s |
| 10,000 | 1% | 9 | 57 s | several minutes |

Hundreds of layers with `--blend` modes, under a limit near 100, can take minutes too. Working out
the limit that a refused design needs can also be slow: it took 15 s for 800 layers, 60% of them blends.
