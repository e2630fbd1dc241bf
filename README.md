# layerfit

A thumbnail artist works with groups, masks and blends, but the video creator who gets the design may
have an editor that allows only a dozen plain layers. layerfit works out how to fit the design into
that editor, so that it looks the same and the important text and pictures stay editable.

Layers that can't stay separate are *fused*: they become one flat picture, in which they can no longer
be edited. Such a picture is a *render*. layerfit says which renders to make, and the artist's own
program paints them.

## A first example
A *design* is a JSON file that lists the artwork's layers from the bottom to the top. This one,
[examples/sunset.json](examples/sunset.json), has a sky, a title that has to stay editable, and a glow
that lightens the sky with the `screen` blend.

    {
      "canvas": {"width": 1280, "height": 720},
      "layers": [
        {"id": "sky", "kind": "image", "priority": 1,
         "bounds": {"x": 0, "y": 0, "width": 1280, "height": 720}},
        {"id": "title", "kind": "text", "required": true,
         "bounds": {"x": 50, "y": 50, "width": 700, "height": 160}},
        {"id": "glow", "kind": "image", "blend": "screen",
         "bounds": {"x": 800, "y": 300, "width": 400, "height": 400}}
      ]
    }

Build the program with `stet build`, which writes `tmp/main`, and run it on the design.

    $ tmp/main examples/sunset.json --out tmp/handoff.json
    Fitted 3 visible layers into 2, with 1 still editable.

    Layers, from the top:
    title     editable text
    render-1  render of sky, glow

    Editability lost:
    sky   priority 1  fused: "glow" blends into "sky" by screen, which the editor lacks
    glow  priority 0  fused: "glow" blends into "sky" by screen, which the editor lacks

This *summary* says that the creator gets two layers. The editor has no `screen` blend, so the glow is
fused with the sky. It doesn't touch the title, so it can move beneath it, and the title stays editable.

`--out` saved the *handoff*, which has the new layers and the renders to make. Its one render is this:

    {"id": "render-1", "bounds": {"x": 0, "y": 0, "width": 1280, "height": 720}, "layers": ["sky", "glow"]}

To make that render:
1. In the art program, hide every layer but `sky` and `glow`.
2. Export the render's `bounds`, which here are the whole canvas, on a transparent background.
3. In the creator's editor, use that picture as the layer `render-1`, and put `title` above it.

## Running it
[examples/volcano.json](examples/volcano.json) is a larger design to try the options on.

    tmp/main examples/volcano.json                        # print the summary, and save nothing
    tmp/main examples/volcano.json --max-layers 6         # the limit is 12 by default
    tmp/main examples/volcano.json --blend multiply --blend screen  # blends that the editor has
    tmp/main - --out - < examples/volcano.json            # print the handoff and no summary

It exits with 0 if the design fits, 1 if it's refused, 2 for bad input and 3 if it can't write.
A design is refused if its required layers can't all stay editable. A refusal writes no handoff, and
gives the reason:

    $ tmp/main examples/sunset.json --max-layers 1
    layerfit: refused: keeping "title" editable takes 2 layers, and the limit is 1

Where the exact count would take long to find, it says `takes at least N layers`. That N is true, and
above the limit.

Two more options have sections below. [`--text-first`](#text-first) lists the editable text first, and
[`--rescue`](#rescuing-layers) says what to change so that a layer stays editable.

## The design
A design has a `canvas` (`width`, `height`) and its `layers`, **from the bottom to the top**. Each layer
or group can have these fields, and any other is an error.

| Field | Default | Meaning |
|-|-|-|
| `id` | | A name that no other layer or group has. |
| `kind` | | `text`, `shape`, `image`, `group`, or `adjustment` for any effect that changes what's beneath it. |
| `bounds` | | `x`, `y`, `width` and `height` in whole pixels, around all that the layer paints or reads, shadows and blurs included. An adjustment without them covers the canvas, even inside a group. |
| `layers` | none | What a group holds. |
| `visible` | `true` | Hiding a layer or group also hides what's in it or clipped to it. |
| `opacity` | `1` | From 0 to 1. |
| `blend` | `normal` | A usual mode such as `multiply` or `soft_light` (`--help` lists them, with `-` for `_`). A group's default is `pass_through`. With any other, or if it's clipped or has anything visible clipped to it, its layers act only on each other. |
| `mask` | none | `{}`, or `{"bounds": …}` if it hides all that's outside those. |
| `clipped` | `false` | It shows only on the nearest unclipped layer or group beneath it in the same list. |
| `opaque` | `false` | It fills its bounds completely, so a blend above it needn't be fused with what it hides, unless an adjustment lies across its edge. |
| `priority` | `0` | A whole number from 0 up. A higher one outranks any number of lower ones. |
| `required` | `false` | Refuse the design unless this layer stays editable. If it's hidden, it's left out with no error, and only the handoff's `hidden` says so. |
| `content` | none | Any JSON, such as the words and the font. A layer that isn't rendered keeps it. |

A group can't have `bounds`, `opaque`, `priority`, `required` or `content`.

### Adjustments and blurs
A design doesn't say which adjustments are blurs, so each is treated as one. If it lies across the edge
of an opaque layer, that layer hides nothing. In a clipped group, it acts on all the layers under its
bounds, even those beside the base, which is what the group is clipped to. Masks, and clipping within
the group, still count. There are two limits:
- **A blur is taken to read nothing beyond the canvas or its mask.** The mask of a group around it counts
  too, and so does that of a layer that the blur itself is clipped to. If yours reads further, as from a
  light that's parked off the canvas, the handoff can look different, with no warning.
- **An adjustment with no bounds counts as covering the canvas, even inside a group.** So it can fuse,
  catch or hold back layers that it never changes, and get a design refused. Clipping it, or giving it
  bounds, avoids that.

## The handoff
A handoff is JSON with these fields:
- `document` is the new layer document: the canvas, and its *output layers* from the bottom to the top.
  Each is plain: it has bounds and an opacity, but no mask, clipping or group, and no blend that the
  editor lacks.
- `renders` lists the layers to render together. For each, hide every other layer of the design
  (but no group), export its `bounds` on a transparent background, and use that picture for the
  document's layer with the same `id`. If a render has `isolate`, first give those groups the `normal`
  blend. In the design, clipping keeps their blends from acting on what's beneath them, and hiding the
  clipped layers would undo that.
- `editability` says which output each visible layer went to, and its `state`, with a `reason` for any
  loss. The state is `editable`, `mask_applied` (a masked image that's still its own layer, and counts
  as editable), `rasterized` (any other layer that's rendered alone, such as masked text or a masked
  shape) or `fused`.
- `hidden` lists the layers that were left out.
- `is_best` is false if there were too many ties between priorities to try them all.

`--out` replaces its file, unless that's the design that was read, or an exact copy of it.

## Text first
`--text-first` moves the editable text up the new document, so that the creator finds it at the top of
the layer list. The text keeps its order, and so do the rest: a list that reads logo, price, arrow,
title, photo from the top becomes price, title, logo, arrow, photo. The summary, `document` and
`editability` all follow. What stays editable, the renders and any refusal are the same as without it,
and text that went into a render stays there.

**Text never passes a layer that overlaps it,** since that would change the picture. It rises until
it's beneath that layer, and then holds back only the text beneath it that it overlaps. If the arrow
above lay over the title, the list would become price, logo, arrow, title, photo. Text layers that end
up next to each other keep their order. Text passes a render if none of the render's layers overlaps
it, even within the render's bounds.

With `--rescue`, only the summary changes, and not the advice or the revised design.

## Rescuing layers
One color grade over a thumbnail can leave nothing editable, as in
[examples/graded.json](examples/graded.json). `--rescue ID`, which can be repeated, says what to change
so that this layer stays editable, along with every visible required one. Those are the *wanted* layers.
The summary is of the design with those changes made.

    $ tmp/main examples/graded.json --rescue title
    lower "grade" beneath "words"
    lower "vignette" beneath "words"

    Fitted 7 visible layers into 4, with 3 still editable.

    Layers, from the top:
    logo      editable image
    title     editable text
    plate     editable shape
    render-1  render of photo, face, grade, vignette

    Editability lost:
    face      priority 9  fused: "grade" adjusts "face"
    photo     priority 3  fused: "grade" adjusts "photo"
    grade     priority 0  fused: "grade" adjusts "face"
    vignette  priority 0  fused: "vignette" blends into "grade" by multiply, which the editor lacks

A *finish* is anything visible that neither is nor holds a wanted layer, and is an adjustment, is
clipped, has a blend other than `normal` or `pass_through`, or is a group whose visible contents are
all finishes. One inside another is changed only with it. These are the only changes:

| Change | Meaning |
|-|-|
| `lower "grade" beneath "words"` | Move an unclipped finish, with all that's clipped to it, down its own list to just beneath that sibling. The sibling is visible, unclipped, no finish, and not the lowest visible one. Finishes that land together keep their order. |
| `hide "gold"` | Hide a finish. |
| `set "title" to normal blend` | For a wanted layer, or a group around one. |
| `set "words" to full opacity` | For a group around a wanted layer. |

The changes are listed in the design's order, and work under the same `--max-layers` and `--blend`.
With the others kept, none can be left out, lowered less far, or lowered in place of being hidden.
If no changes would work, the rescue is refused, with a reason that they can't remove.

**A rescue may lower a finish beneath an opaque layer, where it no longer shows.** The advice doesn't
say so, so look at the picture once you've made the changes.

`--revised FILE` also saves the design with the changes made and the named layers marked `required`,
and `--revised -` prints that in place of all else. It replaces its file just as `--out` does.
A rescue can't take `--out`, since a handoff has to match the artwork: make the changes first. Naming
a group or a hidden layer is bad input too.

## What's proved, and what's tested
**Each plan is checked on every run.** The planner, which decides what to fuse, isn't proved. Its plan
goes through a separate check, and one that fails stops the program before anything is written. So the
rules below hold of any handoff that you get, but it's only tested that you get one.

**Given that check, these rules are proved** of the design that was read, the options that were given
and the handoff that's delivered. [src/promises.stet](src/promises.stet) states them.
- Each visible layer is in exactly one output layer, and nothing else is in any.
- Layers that overlap keep their stacking order, in a render's list too. They overlap if their bounds
  share a pixel on the canvas, after masks and clipping.
- A blend, an adjustment or a clipped layer is fused with each layer that it acts on, unless opaque
  layers between them cover all of their overlap. One doesn't count if an adjustment that reaches it
  lies across its edge. In a clipped group, an adjustment also acts on what's off the base.
- The one exception is a blend that the editor has. It may be left to the editor if its layer or group
  is fused with nothing else, and no group keeps it from acting on the layers below.
- A group with a blend other than `normal` or `pass_through` is fused whole. That's proved only of a
  group that isn't clipped, and a clipped one can be split.
- Layers that overlap in a group with an opacity or a mask are fused.
- The limit is met. A visible required layer is kept as it is, or is a masked image that's rendered
  alone. A hidden one is left out.
- A kept layer has its own kind, bounds and content, and its opacity times its groups'. A render's
  bounds crop none of its layers. An output layer has a blend only if that was left to the editor.
- `editability` has each visible layer's output and true state, and a reason for any loss. `hidden`
  lists all the other layers.

**Three more things are proved.** The check turns down a plan only if it breaks one of those rules, or
has an empty or unsorted output. A design with two layers of the same id is rejected. The command saves
nothing unless the planner returned a plan.

**A rescue's search isn't proved either.** It's checked on every run that each wanted layer is
editable in the revised design's plan. It's proved that nothing is advised or saved unless that
check has passed, that this plan keeps the rules above, and that no handoff is delivered.

**With `--text-first`,** the rules above hold too, since the check comes after the text has moved. Of
that move ([src/lifting.stet](src/lifting.stet)), it's proved that:
- It only reorders the output layers, and all but the editable text keep their order.
- It never swaps layers that overlap.
- If no image, shape or render lies over any of the editable text, all that text comes first, in the
  order it had.

**The proofs begin once the JSON has been read, and end before it's written.** They say nothing of
crashes or time. What's visible, where it shows and how far an effect reaches are defined in
[src/visibility.stet](src/visibility.stet) and [src/features.stet](src/features.stet), and it isn't
proved that an art program would agree with those. **So keeping the rules doesn't prove that the
picture is the same.** Nor do the proofs cover a render's `isolate`.

**The rest is only tested.**
- A handoff looks the same as its design. Thousands of random designs go through JSON, and they
  and their handoffs are painted and compared pixel by pixel, with the normal, multiply and screen
  blends, and again with every adjustment as a blur. Renders are made by hiding layers, as above. No
  real art program or editor has been tried.
- Hiding a layer or a group gives the same answer as deleting it. That's tried on random designs.
- The planner always finds a plan that passes, unless there's none and the design is refused. No plan
  keeps more important layers when `is_best` is true, and even when it's false no layer is lost for
  less important ones. Small designs are compared with a search of every plan, whose judge reads the
  design's tree and shares no code with the program.
- The shortcuts for `--blend` never miss a plan, and a refusal's count is true. Both are compared with
  trying each blend both ways, and an "at least" with designs whose count is known.
- A reason is true. In random designs, the effects that it blames have to fuse the layer even with
  all the others taken away.
- A rescue makes only the changes that it prints, those are allowed, none is harsher than needed, and
  it's refused only if no changes work. Random designs are compared with a separate model, which
  tries every gentler change, and for a refusal every set of changes.
- `--text-first` makes that move and changes nothing else, such as a render's name or a rescue's
  advice, and text that's held back rises as far as described above. Random designs are compared with
  a separate model of the order, and are painted with the option too.
- The JSON is read and written correctly, the summary matches the handoff, and a crash never leaves
  half a file.
- `--out` and `--revised` never overwrite the design. They know it by the bytes that were read, so
  a file that's piped in through a program which changes it isn't protected.

## How long it takes
`slow/timing.py` fits designs into a dozen layers, with `--blend multiply`. These are its times on one
machine, and not limits.

| Layers | Share that multiply | Designs | Median | Slowest |
|-|-|-|-|-|
| 80 to 150, in a taped grid | the tape | 500 | 0.2 s | 1.8 s |
| 200, scattered | none | 135 | 0.01 s | 0.6 s |
| 200, scattered | 30% to 90% | 405 | 0.01 s | 1.1 s |
| 10,000, scattered | none | 9 | 13 s | 15 s |
| 10,000, scattered | 1% | 9 | 22 s | over a minute |

Whether layers fit is always worked out exactly, so some designs can be slow:
- A design with thousands of layers is slow, as the table shows.
- So is one with many `--blend` layers, under a limit of several dozen or more. Hundreds of layers
  under a limit near 100 can take minutes.
- So is one with many knots of blends that rule each other out, under a limit that's close to what it
  needs. The cards in [test/refusal.py](test/refusal.py) are such knots, and each further card
  multiplies the time.
- A rescue tries each finish in each place, so it slows down with hundreds of layers, and can be very
  slow with a thousand. [test/rescue.py](test/rescue.py) checks that 100 layers with 20 finishes take
  only seconds.

Only a refusal's count and the search among equal priorities stop early, after a fixed amount of work.
