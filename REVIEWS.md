# Reviews

## 2027-01-08, at 1cfb6fd
One small bug, in where texels fall on a hugely magnified face. Nothing wrong was found in the order of painting, the drops, the stalls or replacing a texture. Settings and cameras below are the defaults, except as given.

### Bug
**1. On a cut face, texels are out of place well before they're 500 pixels wide.** (Minor.)
- Input: a texture that's 256 by 1, whose even texels are black and odd ones white. A mesh with the corners (-2040, 2040, 0), (2040, 2040, 0), (2040, -2040, 0) and (-2040, -2040, 0), the coordinates (0, 0), (255, 0), (255, 1) and (0, 1), and the faces 0, 1, 2 and 0, 2, 3. The camera is at (1486, -1725, -16).
- Right answer: the faces squarely face the camera, so they don't warp, and each texel is 256 pixels wide. Texel 220 starts at column 64 and fills the rest of each row. NOTES.md says that a cut corner gets its true coordinates, and that their snapping "shows only where a texel is over 500 pixels wide".
- What it did: texel 220 starts at column 62. Texel 221, which is off the screen, shows from column 317 in rows 0 to 119, and from 318 in the rest.
- Of 600 camera positions, 68 were over a pixel out. With texels of 480 pixels, the worst was over 5. None was with texels of 128 pixels, or with a mapping of 64 texels or fewer.

### For the owner to decide
Each of these looks deliberate, and each was seen.
1. **A turned camera rounds corners to whole units, which near the camera are many pixels.** A corner at (0, 0, 16) jumps from column 160 to 144 as the yaw goes from 0 to 1, where it should move 0.4 of a pixel. That folds faces over, so see-through ones get bright streaks. Rule 7 excuses only slivers that snapping turns over. Should it excuse these too?
   - A flat white `:half` floor of 60 by 60 tiles, each 16 units wide, is one mesh centered on the origin. From (-15, 6, -4), with yaw 3607 and pitch -34, 834 pixels are blended two to four times. With tiles of 200 units, seen from 20 or more above, the worst was 23.
   - A two-sided `:half` square has the corners (0, 0, 0), (0, 0, 2), (2, 0, 2) and (2, 0, 0). From (21, 11, -6), with yaw -439 and pitch -517, each half should be about 9 pixels thick. One folds over, and 27 of the 274 pixels are blended twice.
2. **A frame that's waiting keeps a replaced texture.** Submit a red flag, replace its texture with green and flush, and it's red. This is the open question in NOTES.md.
3. **A texture that's 256 on a side can't be shown whole.** Mapped from 0 to 255, its last column never appears, so a full-size scoreboard loses an edge.
4. **A long optional model is dropped by its middle, however near its end is.** With room for 2 packets, a road from z = 60 to 4,000 is dropped, and a sign at 1,500 is kept.
5. **One optional model that could never fit takes all the farther ones with it.** With room for 1 packet, a square at z = 100 and a triangle at 200 are both dropped, and the frame is empty. A triangle at -300, behind the camera, is listed as dropped too.

### What was tried
All of it went through a program that adds the package, and which isn't committed.
- 4,000 random runs, with 53,000 frames, matched an exact model that shares no code with the package, in pixels, packets, drops, cycles, stalls and refusals. They mixed submits, flushes and replacements, with ties, sprites, blends, clear texels, empty meshes, buffers of 0, screens of 1 pixel, and extreme positions, biases, costs and indexes. They used only quarter turns and uncut faces.
- For cuts and other angles, 80,000 views from inside a closed room had no gap, and 2 painted some pixels twice (34 at most). So did 1 of 100,000 single two-sided faces. Tiled floors and magnified textures gave what's above.
- A million models at 4096 by 4096 took at most 1.1 s, whether or not they were all at one distance. A million replacements, each with a submit, took 0.9 s, whether the 2,000 textures were 1 by 1 or 256 by 256.
- The demo ran with buffers from 0 to 2^56, and the importing program passed `stet release`.

## 2027-01-08, second review, at 3832f9c
No new bug. This one looked where the first didn't: at colors, picture files, other angles, a moving camera and other kinds of build. The code is the same, so all of the above still stands. Settings and cameras below are the defaults, except as given.

### For the owner to decide
Each was seen. The first may pass as part of the look, and the others are gaps that README.md or NOTES.md names.
1. **The texture of a cut face can jump to quite another warp, and back, while the camera barely moves.** Nothing rules that out or warns of it, and a player would see the floor flicker. Should a face's warp change smoothly?
   - The texture is 32 by 32, a checkerboard of squares that are 4 texels wide. A floor tile has the corners (-200, 0, 200), (200, 0, 200), (200, 0, -200) and (-200, 0, -200), the coordinates (0, 0), (32, 0), (32, 32) and (0, 32), and the faces 0, 1, 2 and 0, 2, 3. The camera is at (-60, 30, -150).
   - As the yaw goes from 3391 to 3392, which is 0.09 degrees, 11,695 of the tile's 22,823 pixels change color, and the texture moves by up to 10 texels. It jumps back from 3397 to 3398. Each other step from 3388 to 3400 changes at most 397 pixels.
   - On a floor of such tiles, a full turn had a large jump at 7 of 8 places with the camera 30 units up, at 3 of 8 with it 60 up, and at none with it 120 up.
2. **A turned model can be dropped before one that's really farther.** NOTES.md says that its middle is rounded, but not by how much. That grows with the mesh's offset from its origin, which is where README.md says to put the offsets of pieces that turn together. The worst was 4 units with offsets up to 3,000, and 33 with offsets up to 30,000.
   - A two-sided triangle has the corners (-30010, -30010, -20000), (-30000, -29990, -20000) and (-29990, -30010, -20000). Its model is at (-29825, -28508, -21311), with yaw 3100, pitch 2900 and roll 3200, so its middle is 1,000 away. With room for 1 packet it's dropped, and an unturned optional triangle 1,018 away is kept.
3. **With a near of 1, a cut face that's no sliver can blend some of its own pixels twice,** though nothing is turned. Does rule 7 excuse a sliver that's only one piece of a face?
   - A two-sided `:add` face has the corners (1, 2, -1), (1, 1, 2) and (0, -1, 1). It's over 30 pixels wide at the top of the screen, and 19 of its 5,759 pixels are blended twice. At the default near, no face of over 1,000 pixels did this, among 2 million random faces.

### What was tried
All but the demo went through programs that add the package, and which aren't committed.
- 6,000 random scenes, with cuts, every paint and blend, and extreme angles, positions and lenses, gave the same bytes from a plain build, one without AVX-512, a development build, JavaScript and Wasm. For 1,500 of them, `bmp` and `rgba` were read back and matched the pixels.
- 4,000 smooth faces, cut or not, were within half of one level in 256 of exact shading. Every tint, on every level of a texel, was within one five-bit level of exact.
- 5,000 models and sprites, with any angles for them and the camera, were within 1.2 pixels of floating point. The edges of cut faces were within 0.7 of a pixel, or 1.6 at 1920 by 1080 with a near of 1.
- Of 8 million single faces, with nears from 1 to 100, 128 that faced away still painted pixels, but none over 300. Of 435 textured faces, cutting made none warp more by over a third of a texel, on average.
- A replacement and a submit took about as long with 1 texture, 500 large ones or 65,536 that had all been replaced, in JavaScript too. A mesh of 200,000 cut faces took 0.3 s.
- The demo's 16 pictures look right. With buffers of 400, its pictures and counts are the same as before textures could be replaced, and the benchmark is no slower, within this machine's noise. `stet prove deps` passes in an importing program.
