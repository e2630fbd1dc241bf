# Reviews

## 2027-01-08, at 5e83d95
Three bugs, none in `--text-first` or `--rescue` themselves. The program wasn't changed.

### What was tried
- 12,000 random designs of up to 40 layers, through the built program and a new model and painter, with
  four blends. It checked the picture, ranks, the limit that a refusal names, that `--text-first` costs
  nothing, and that rescues are true and no harsher than needed. Nothing was wrong.
- The time of 5,500 scattered or tiled designs of 40 to 200 layers. None took 6 s at the default limit.
  In 92 whose ties weren't all tried, ranking the least important layers apart saved no better one.
- Odd ids and content, 80 MB of content, extreme numbers, deep groups, and input that's cut short or doubled.
- Links, pipes, a full disk, the program piped into itself, and the design named as the output.

### Bugs
**1. A layer that was hidden under an opaque one shows through after a blur, with no warning.**

    {"canvas":{"width":40,"height":40},"layers":[
     {"id":"bg","kind":"image","bounds":{"x":0,"y":0,"width":40,"height":40},"opaque":true},
     {"id":"inset","kind":"group","blend":"normal","layers":[
      {"id":"plate","kind":"shape","bounds":{"x":10,"y":10,"width":20,"height":20}},
      {"id":"photo","kind":"image","bounds":{"x":10,"y":10,"width":20,"height":20},"opaque":true},
      {"id":"blur","kind":"adjustment","bounds":{"x":0,"y":0,"width":40,"height":40}}]}]}

- Right: `plate` is rendered with `photo` and `blur`, since the handoff has to look the same (rule 5).
  README.md allows a blur as an adjustment, and these bounds hold all that it reads. In the design, the
  blur softens the inset's edge, `bg` shows through there, and `plate` is never seen.
- Seen: exit 0, with `plate` kept as a sharp editable shape beneath a render of `photo` and `blur`.
  Painted with a black plate, all else white and a 5 by 5 box blur, the design is all white. The
  handoff has a gray outline of 144 pixels, and is 60% white at (10, 20).
- NOTES.md lets an opaque layer keep any effect from what it hides, so that line and rule 5 disagree here.

**2. A refusal of 160 layers takes minutes, at the default limit.** This prints a sheet of 20 like cards.
Run the result with `--blend multiply`.

    import json
    card = [("a", 0, 0, 100, 20), ("b", 0, 60, 100, 20), ("t", 0, 10, 20, 30), ("u", 80, 40, 20, 30),
            ("c", 0, 30, 20, 20), ("d", 80, 30, 20, 20), ("m", 0, 45, 20, 25), ("n", 80, 10, 20, 25)]
    print(json.dumps({"canvas": {"width": 1280, "height": 720}, "layers": [
        {"id": f"{name}{i}", "kind": "text" if name in "tu" else "image", "required": name in "tu",
         "blend": "multiply" if name in "mn" else "normal",
         "bounds": {"x": i % 5 * 250 + x, "y": i // 5 * 170 + y, "width": width, "height": height}}
        for i in range(20) for name, x, y, width, height in card]}))

- Right: a refusal within seconds, since 40 required layers can't fit in 12. README.md warns of slow
  refusals, but its case is 15 s for 800 layers, and this design isn't huge.
- Seen: the refusal ("takes 63 layers") came after 4 minutes of processor time, with nothing printed
  before. Each card doubles it: 14 took 2 s, 16 took 9 s and 18 took 40 s.
- The card was made to be hard. Of 2,500 sheets of a random card, none was slow at the default limit,
  and the slowest took 21 s, at a limit of 50.

**3. A clipped group with a blend isn't fused whole.** The picture is still right, so this is minor.

    {"canvas":{"width":300,"height":100},"layers":[
     {"id":"base","kind":"group","layers":[
      {"id":"p","kind":"image","bounds":{"x":0,"y":0,"width":100,"height":100}},
      {"id":"q","kind":"image","bounds":{"x":200,"y":0,"width":100,"height":100}}]},
     {"id":"tint","kind":"group","clipped":true,"blend":"multiply","layers":[
      {"id":"a","kind":"image","bounds":{"x":0,"y":0,"width":100,"height":100}},
      {"id":"b","kind":"image","bounds":{"x":200,"y":0,"width":100,"height":100}}]}]}

- Right: `a` and `b` are in one render. NOTES.md says that a group with such a blend is fused whole,
  with no exception, and README.md called that proved.
- Seen: two renders, one of `p` and `a`, and one of `q` and `b`.

### For the owner to decide
Each of these was seen, and follows a stated rule, but could hurt a user.
- **An adjustment with no bounds covers the canvas, even in a group that confines it.** Take, from the
  bottom: a background, a required title at the left, a `normal` group of a face at the right and its
  curves, and a screen glow on the face. Nothing paints on the title, but the design is refused, as "caught
  between "bg" and "glow"". It fits once the curves have the face's bounds, but the reason doesn't name
  them. Without the glow, those curves still hold the title back from `--text-first`.
- **`--text-first` doesn't say when text was held back.** Even a layer with an opacity of 0 holds it.
- **A required layer that's hidden is left out,** with exit 0 and no word in the summary.
- **A design that's piped through a filter can be overwritten,** as in
  `python3 -m json.tool d.json | tmp/main - --rescue title --revised d.json`.
- **An exact copy of the design counts as the design.** If `r.json` is a revised design, then
  `tmp/main r.json --rescue title --revised r2.json` works once, and exits with 2 when it's repeated.

## 2027-01-08, a second look, at 2dca8e1
Two more bugs, and another form of bug 1. The program wasn't changed, so bugs 1 to 3 are still there.

### What was tried
- 20,000 random designs through a new painter, 16,000 of them with real blurs, among clipping, opaque layers
  and layers off the canvas. The picture was wrong only where a blur met one of those three.
- The time of designs that fit: 2,500 collages with multiplied tape or shadows, and 16 rescues of 100 layers
  with up to 20 finishes. No rescue took 2 s.
- 600 scattered designs with many ties. In the 63 that were cut short, breaking the ties at random kept no more.
- Ways to spell and order the options, odd file names, huge limits, nulls, repeated and escaped keys, byte
  order marks and other encodings. Nothing was wrong.

### Bugs
**4. A blurred rim light that's clipped to a face is lost from the picture, with no warning.**

    {"canvas":{"width":40,"height":40},"layers":[
     {"id":"face","kind":"image","bounds":{"x":0,"y":0,"width":20,"height":40}},
     {"id":"rim","kind":"group","clipped":true,"layers":[
      {"id":"light","kind":"shape","bounds":{"x":20,"y":0,"width":10,"height":40}},
      {"id":"blur","kind":"adjustment","bounds":{"x":0,"y":0,"width":40,"height":40}}]}]}

- Right: one render of all three (rule 5). The blur spreads `light` onto the face's edge. Its bounds hold all
  that it reads, and there's no mask and no opaque layer, so this isn't bug 1.
- Seen: exit 0, with a render of `face` and `blur`, and another of `light` whose bounds are empty. Painted with
  a black face, a white light and a 5 by 5 box blur, the design has a rim of 80 pixels, which is 40% white
  at (19, 20). The handoff's face is all black.

**5. A collage of 93 layers that fits, and requires nothing, takes minutes at the default limit.** This prints
40 photos between two side panels, a title, and 50 bits of multiplied tape. Run it with `--blend multiply`.

    import json
    def layer(id, x, y, width, height, **more):
        return {"id": id, "kind": "image", "bounds": {"x": x, "y": y, "width": width, "height": height}, **more}
    print(json.dumps({"canvas": {"width": 1280, "height": 720}, "layers":
        [layer("left", 0, 0, 100, 720), layer("title", 50, 670, 1100, 50, kind="text", priority=9),
         layer("right", 1100, 0, 100, 720)]
        + [layer(f"photo{r}-{c}", 100 + c * 250, r * 66, 250, 66) for r in range(10) for c in range(4)]
        + [layer(f"tape{r}-{c}", 90 + c * 250, r * 66 + 10, 20, 20, blend="multiply")
           for r in range(10) for c in range(5)]}))

- Right: an answer in seconds. README.md gives 1.9 s as its slowest for 200 layers, and warns of minutes only
  for hundreds of layers under a limit near 100, or for thousands.
- Seen: the plan came after nearly 3 minutes of processor time, with nothing printed before. Without `--blend` it
  comes at once. With 3 photos across it took 11 s. Unlike bug 2, there's no refusal to explain.
- This one was made to be hard, but plain collages are slow too. Of 1,750 random grids of photos with captions,
  and tape across the seams, 15 took over 10 s, with 119 to 147 layers. The slowest took 50 s.

**Bug 1 again, with no layer uncovered.** In its design, take out `plate`, and put a multiplied image `tint`
on top of everything, with the bounds of `photo`.
- Right: `tint` is rendered with `bg`, which it blends into at the inset's soft edge (rules 3 and 5).
- Seen: exit 0, with `bg` kept apart. With `tint` white and all else 50% gray, the design is an even gray.
  The handoff has a pale outline of 144 pixels, and is 82% white at (10, 10).

### For the owner to decide
Each of these was seen, and follows a stated rule, but could hurt a user.
- **Ties among unimportant layers can use up the search, and cost an important layer.** Use `--blend multiply`.
  Over a background, put three texts of priority 9, with 4 multiplied strips on `a`, and 6 that each cross `b`
  and `c`. Off to the side, add stickers of priority 1, each under its own multiply. With 45 stickers, `b` and
  `c` stay editable. With 50, only `a` does, beside ten lesser layers. The summary does say that there were too
  many ties, but rule 6 reads as if lesser layers could never have this effect.
- **A blur never reads a layer that's wholly off the canvas,** even if its bounds hold that layer. If the art
  program blurs past the edge, a light that's parked there loses its glow, as in bug 4.
- **A hidden clipped layer takes a blend away.** With `--blend multiply`, a multiplied text in a `pass_through`
  group is handed off as multiply. Clip a hidden layer to that group, and it's handed off as normal, with no
  word. README.md says that clipping isolates a group, but not that hidden clipping does.
- **A required multiplied text on an opaque card is refused,** with `--blend multiply`, if the two are in a
  `normal` group over a background. The editor would have painted the same picture.
- **A rescue can bury a finish.** It may lower a grade beneath a group whose opaque photo fills the canvas. The
  grade then changes nothing, and the advice doesn't say so.
