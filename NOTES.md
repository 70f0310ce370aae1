# Notes

## Open questions
- **May a pixel be painted twice where snapping turns a sliver over?** A face that's seen almost edge-on, or the tip of a cut face, can be so thin that rounding takes a corner across the opposite edge. The faces around it then overlap there, in one mesh as between models, though no gap opens. A sliver can be long: from a few units above a tiled floor, about one view in four has an overlap, of up to 300 pixels. Ruling that out would take finer corners or a memory for each pixel, and the look forbids both. So here it's the one exception to rule 7.
- **May a count of cycles that overflows panic?** Nothing limits how much a frame draws, so valid input can pass the 2^56 cycles that a `Frame` holds, or the 2^63 of a `Timeline`. The first takes painting the largest screen some 65,000 times over in one frame, at the highest cost for a pixel, which is a run of some minutes. A count that stopped or wrapped would break rule 6, and a wider one would change the public types. So here it's the one exception to rule 10.
- **Should a texture coordinate reach 256?** Coordinates are bytes and lie between texels, so a mapping can't include the last row or column of a texture that's 256 on that side. Such a texture can't be shown whole, and the last patches of such a sheet are a texel short. Allowing 256 would change the type of `Texel`'s fields, so here they stay bytes.
- **Should a corner past the camera's near or far count at its true depth?** Each corner is held between the two before the mean is taken. So with the default camera, a face at depths 1,000, 1,000 and 30,000 covers one at 4,000, though its true mean is deeper. Holding only the mean would turn that around, but would bring a floor that passes under the camera forward, over what stands on it. So here each corner is held.

## Rules that must always hold
1. A packet is never overwritten before it is painted: every frame that I submit comes back once, a frame later, just as I submitted it.
2. Farther buckets are always drawn first, and the order inside a bucket is fixed.
3. A frame never uses more packets than its buffer holds.
4. A model is drawn whole or dropped whole, and a required one is never dropped.
5. Models are dropped farthest first, and only while space is short.
6. A unit stalls only while the other is working, and every cycle is counted as work or as a stall.
7. Triangles that share an edge leave no gap and paint no pixel twice, whether they're in one model or, within the limit of rule 8, in two.
8. Corners at the same place in the world land at the same place on the screen, for any camera, even on faces that are cut. Between models, that's limited to those that aren't turned or are turned by whole quarter turns, and to those with the same position and rotation. At other angles a corner falls between whole units.
9. A face never shows a texel from outside the part of the texture that it was given, even if it's cut. Along each axis, that's from its corners' lowest coordinate up to, but not including, their highest. If all three are the same, it's the texel that starts there.
10. Valid settings, cameras and models never cause a panic.

## Other rules
- If the required models alone don't fit, the frame is refused, with the number of packets that it needs. The frame that's waiting for the painter is kept.
- A frame is refused if any of its models names a texture that the pipeline lacks, even one that's optional, out of view or would be dropped. That's checked before space is.
- A model's distance is the straight line from the camera to the middle of its bounding box, so turning the camera never reorders the models. The box is its mesh's, and turns with it. At angles other than quarter turns, its middle is rounded by the fixed-point arithmetic.
- A small far model may not use room that a dropped nearer one left.
- Stalls are returned both as a number of waits and as their length in simulated cycles. Speeds and sizes are settings.
- Of two optional models at the same distance, the later in the list is dropped first.
- Every optional model beyond the nearest dropped one is listed as dropped, even if it was out of view. Those aren't transformed, and cost no cycles.
- The model that didn't fit costs its transform and its faces, but no packet writes. A model whose vertices are all well outside one side of the view costs nothing for its faces.
- A refused frame takes no simulated time. Nor does the caller's own work, and there's no wait for a display.
- The painter's wait for the first frame counts as a stall, and so does the geometry unit's wait in a flush.
- A face's bucket comes from the mean depth of its corners, each with the model's bias and held between the camera's near and far. The pieces of a cut face share that bucket.
- Inside a bucket, a model's later face covers its earlier one.
- A face gets no packet if all its corners are at or past the camera's far, or if it faces away, snaps to no area or lies beyond one side of the screen. That isn't a drop, and applies to required models too.
- The camera looks at a corner between pixels. If a side of the screen is odd, that's half a pixel left of its middle, or above it.
- Only smooth faces are dithered. A texture repeats, and isn't filtered.
- A pixel shows the texel under its center. The corners that a cut makes get the coordinates that the face truly has there, so a face warps less once it's cut. Those snap to 256ths of a texel, which shows only where a texel is over 500 pixels wide.
- The number formats set these limits: 16 bits for a mesh's coordinates and vertex indexes, 32 bits for a position, 4,096 pixels for a side of the screen, 65,536 buckets, and a power of two up to 256 for a side of a texture.
