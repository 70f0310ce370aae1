# Notes

## Open questions
None.

## Rules that must always hold
1. A packet is never overwritten before it is painted: every frame that I submit comes back once, a frame later, just as I submitted it, with the textures that the pipeline had then.
2. Farther buckets are always drawn first, and the order inside a bucket is fixed.
3. A frame never uses more packets than its buffer holds.
4. A model is drawn whole or dropped whole, and a required one is never dropped.
5. Models are dropped farthest first, and only while space is short.
6. A unit stalls only while the other is working, and every cycle is counted as work or as a stall.
7. Triangles that share an edge leave no gap and paint no pixel twice, whether they're in one model or, within the limit of rule 8, in two. But where snapping turns a sliver over, even one that's just a piece of a cut face, its pixels may be painted twice, and so blended twice, so long as no gap opens. So may those of a small face whose model is turned by other than quarter turns, since that rounds its corners to whole units.
8. Corners at the same place in the world land at the same place on the screen, for any camera, even on faces that are cut. Between models, that's limited to those that aren't turned or are turned by whole quarter turns, and to those with the same position and rotation. At other angles a corner falls between whole units. For sprites, it holds inside each one, and between those with the same position and rotation.
9. A face never shows a texel from outside the part of the texture that it was given, even if it's cut. Along each axis, that's from its corners' lowest coordinate up to, but not including, their highest. If all three are the same, it's the texel that starts there.
10. Valid settings, cameras and models never cause a panic, except that a count of cycles that overflows may. Such a count never wraps or stops.
11. Each pixel is what comes of applying every packet that covers it to the background, once each, from the farthest bucket to the nearest and in the fixed order inside each.
12. Clear texels and blends never change a frame's number of packets, its drops or its geometry cycles.
13. A sprite that's an unturned rectangle along x and y covers an upright rectangle on the screen, for any camera.
14. Replacing a texture changes no other texture, and a replacement that's refused changes nothing.
15. Replacing a texture never changes a frame's number of packets, its drops or its geometry cycles.
16. With the default screen and lens, however the camera is turned, a corner that's in view lands within a pixel, along each axis, of where exact arithmetic puts it. That's for models that aren't turned or are turned by whole quarter turns, and for sprites' positions.
17. A slight move of the camera or a model never makes a face's texture or smooth shading leap, while it's cut or as it starts or stops being cut, but for the limits that README.md gives.

## Other rules
- If the required models alone don't fit, the frame is refused, with the number of packets that it needs. The frame that's waiting for the painter is kept.
- A frame is refused if any of its models names a texture that the pipeline lacks, even one that's optional, out of view or would be dropped. That's checked before space is.
- A model's distance is the straight line from the camera to the middle of its bounding box, so turning the camera never reorders the models. The box is its mesh's, and turns with it. At angles other than quarter turns, its middle is rounded as its corners are. A sprite's distance is to its position.
- A long model is dropped by its middle, however near its end is.
- A small far model may not use room that a dropped nearer one left, even if that one could never fit.
- Stalls are returned both as a number of waits and as their length in simulated cycles. Speeds and sizes are settings.
- Of two optional models at the same distance, the later in the list is dropped first.
- Every optional model beyond the nearest dropped one is listed as dropped, even if it was out of view. Those aren't transformed, and cost no cycles.
- The model that didn't fit costs its transform and its faces, but no packet writes. A model whose vertices are all well outside one side of the view costs nothing for its faces.
- A refused frame takes no simulated time. Nor does the caller's own work, and there's no wait for a display.
- The painter's wait for the first frame counts as a stall, and so does the geometry unit's wait in a flush.
- A face's bucket comes from the mean depth of its corners, each rounded down to a whole unit, with the model's bias, and held between the camera's near and far. The pieces of a cut face share that bucket.
- Inside a bucket, a model's later face is drawn over its earlier one.
- A face gets no packet if all its corners are at or past the camera's far, or if it faces away, snaps to no area or lies beyond one side of the screen. That isn't a drop, and applies to required models too.
- The camera looks at a corner between pixels. If a side of the screen is odd, that's half a pixel left of its middle, or above it.
- Only smooth faces are dithered. A texture repeats, and isn't filtered.
- A pixel shows the texel under its center. The corners that a cut makes get the coordinates that the face truly has there, so a face warps less once it's cut. Those snap to 256ths of a texel, which shows only where a texel is over 500 pixels wide, however long the mapping is.
- What's left of a cut face takes the fewest triangles that fill it, or two more if it's textured or smooth, isn't all at one depth and has over three corners. Each that can be seen is a packet.
- A texel is clear if it was given exactly the color that its texture names as clear, in all 24 bits. Where a face would show one, the pixel stays as it was, whatever the tint or blend.
- A blend works on each five-bit channel, after dithering or tint, and rounds down. Pictures have 15 bits, and are opaque.
- A model's blend goes to its solid faces, and the others keep their own. The pieces of a cut face keep its blend.
- A pixel on a clear texel costs what a textured pixel does. Any other pixel of a blended face also pays for blending, even if its color doesn't change.
- The camera sees a sprite's position as it does any corner there. The sprite's mesh, after its own rotation, is laid out from there along the camera's axes.
- A texture can be replaced at any time, by one of any size, with its own clear texels or none. The last replacement wins, and faces keep their coordinates. It takes no simulated time.
- Replacing an index that the pipeline lacks, even a negative one, is refused with that index and the number of textures, which never changes.
- A replacement takes no longer when the other textures are large, and memory doesn't grow with the number of replacements.
- Texture coordinates stop at 255.
- The number formats set these limits: 16 bits for a mesh's coordinates and vertex indexes, 32 bits for a position, 4,096 pixels for a side of the screen, 65,536 buckets, and a power of two up to 256 for a side of a texture.
- A record may gain a field that has a default, even though a pattern that lists every field then needs changing.
