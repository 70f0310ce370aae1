# Reviews

## 2027-01-08, at 1cfb6fd
One small bug, in where texels fall on a hugely magnified face. Nothing wrong was found in the order of painting, the drops, the stalls or replacing a texture. Settings and cameras below are the defaults, except as given.

### Bug
**1. On a cut face, texels are out of place well before they're 500 pixels wide.** (Minor.)
- Input: a texture that's 256 by 1, whose even texels are black and odd ones white. A mesh with the corners (-2040, 2040, 0), (2040, 2040, 0), (2040, -2040, 0) and (-2040, -2040, 0), the coordinates (0, 0), (255, 0), (255, 1) and (0, 1), and the faces 0, 1, 2 and 0, 2, 3. The camera is at (1486, -1725, -16).
- Right answer: the faces squarely face the camera, so they don't warp, and each texel is 256 pixels wide. Texel 220 starts at column 64 and fills the rest of each row. NOTES.md says that a cut corner gets its true coordinates, and that their snapping "shows only where a texel is over 500 pixels wide".
- What it did: texel 220 starts at column 62. Texel 221, which is off the screen, shows from column 317 in rows 0 to 119, and from 318 in the rest.
- Of 600 camera positions, 68 were over a pixel out. With texels of 480 pixels, the worst was over 5. None was with texels of 128 pixels, or with a mapping of 64 texels or fewer.

### For the owner to decide
Each of these looks deliberate, and each was seen.
1. **A turned camera rounds corners to whole units, which near the camera are many pixels.** A corner at (0, 0, 16) jumps from column 160 to 144 as the yaw goes from 0 to 1, where it should move 0.4 of a pixel. That folds faces over, so see-through ones get bright streaks. Rule 7 excuses only slivers that snapping turns over. Should it excuse these too?
   - A flat white `:half` floor of 60 by 60 tiles, each 16 units wide, is one mesh centered on the origin. From (-15, 6, -4), with yaw 3607 and pitch -34, 834 pixels are blended two to four times. With tiles of 200 units, seen from 20 or more above, the worst was 23.
   - A two-sided `:half` square has the corners (0, 0, 0), (0, 0, 2), (2, 0, 2) and (2, 0, 0). From (21, 11, -6), with yaw -439 and pitch -517, each half should be about 9 pixels thick. One folds over, and 27 of the 274 pixels are blended twice.
2. **A frame that's waiting keeps a replaced texture.** Submit a red flag, replace its texture with green and flush, and it's red. This is the open question in NOTES.md.
3. **A texture that's 256 on a side can't be shown whole.** Mapped from 0 to 255, its last column never appears, so a full-size scoreboard loses an edge.
4. **A long optional model is dropped by its middle, however near its end is.** With room for 2 packets, a road from z = 60 to 4,000 is dropped, and a sign at 1,500 is kept.
5. **One optional model that could never fit takes all the farther ones with it.** With room for 1 packet, a square at z = 100 and a triangle at 200 are both dropped, and the frame is empty. A triangle at -300, behind the camera, is listed as dropped too.

### What was tried
All of it went through a program that adds the package, and which isn't committed.
- 4,000 random runs, with 53,000 frames, matched an exact model that shares no code with the package, in pixels, packets, drops, cycles, stalls and refusals. They mixed submits, flushes and replacements, with ties, sprites, blends, clear texels, empty meshes, buffers of 0, screens of 1 pixel, and extreme positions, biases, costs and indexes. They used only quarter turns and uncut faces.
- For cuts and other angles, 80,000 views from inside a closed room had no gap, and 2 painted some pixels twice (34 at most). So did 1 of 100,000 single two-sided faces. Tiled floors and magnified textures gave what's above.
- A million models at 4096 by 4096 took at most 1.1 s, whether or not they were all at one distance. A million replacements, each with a submit, took 0.9 s, whether the 2,000 textures were 1 by 1 or 256 by 256.
- The demo ran with buffers from 0 to 2^56, and the importing program passed `stet release`.
