# Notes

## Open questions
None.

## Rules that must always hold
1. A packet is never overwritten before it is painted: every frame that I submit comes back once, a frame later, just as I submitted it, with the textures that the pipeline had then.
2. Each pixel is what comes of applying every packet that covers it to the background, once each, from the farthest bucket to the nearest, and in a fixed order inside each.
3. A frame never uses more packets than its buffer holds.
4. A model is drawn whole or dropped whole, and a required one is never dropped. The others are dropped farthest first, and only while space is short.
5. A unit stalls only while the other is working, and every cycle is counted as work or as a stall.
6. Corners at the same place in the world land at the same place on the screen, for any camera, even on faces that are cut. So triangles that share an edge leave no gap and paint no pixel twice.
   - This holds inside any model, between models with the same position and rotation, and between those that aren't turned or are turned by whole quarter turns. A sprite only meets sprites that have its position and rotation.
   - Snapping may turn over a sliver, even one that's just a piece of a cut face, or a small face whose model is turned by other than quarter turns. Its pixels may then be painted and blended twice, so long as no gap opens.
7. A face never shows a texel from outside the part of the texture that it was given, even if it's cut. Along each axis, that's from its corners' lowest coordinate up to, but not including, their highest. If all three are the same, it's the texel that starts there.
8. Valid settings, cameras and models never cause a panic, except that a count of cycles that overflows may. Such a count never wraps or stops.
9. Clear texels, blends and replacing a texture never change a frame's number of packets, its drops or its geometry cycles.
10. A sprite that's an unturned rectangle along x and y covers an upright rectangle on the screen, for any camera.
11. Replacing a texture changes no other texture, and a replacement that's refused changes nothing.
12. With the default screen and lens, however the camera is turned, a corner that's in view lands within a pixel, along each axis, of where exact arithmetic puts it. That's for models that aren't turned or are turned by whole quarter turns, and for sprites' positions.
13. A slight move of the camera or a model never makes a face's texture or smooth shading leap, while it's cut or as it starts or stops being cut, but for the limits that README.md gives.

## Other rules
- A frame's textures are checked before its space is, so a frame with both faults fails with `MissingTexture`.
- A model's distance is a straight line from the camera, so turning the camera never reorders the models. The bounding box that it leads to is the mesh's, and turns with it.
- Every optional model beyond the nearest dropped one is listed as dropped, even if it was out of view or would fit in the room that's left. Those aren't transformed, and cost no cycles.
- The model that didn't fit costs its transform and its faces, but no packet writes. A model whose vertices are all well outside one side of the view costs nothing for its faces.
- The caller's own work takes no simulated time, and there's no wait for a display.
- The painter's wait for the first frame counts as a stall, and so does the geometry unit's wait in a flush.
- Each corner's depth is rounded down to a whole unit before it counts toward its face's bucket.
- A face gets no packet if all its corners are at or past the camera's far, or if it faces away, snaps to no area or lies beyond one side of the screen. That isn't a drop, and applies to required models too.
- The camera looks at a corner between pixels. If a side of the screen is odd, that's half a pixel left of its middle, or above it.
- Only smooth faces are dithered, and a blend comes after dithering or tint. A texture repeats, and isn't filtered. Pictures are opaque.
- The coordinates of the corners that a cut makes snap to 256ths of a texel. That shows only where a texel is over 500 pixels wide, however long the mapping is.
- What's left of a cut face takes the fewest triangles that fill it, or two more if it's textured or smooth, isn't all at one depth and has over three corners.
- A pixel on a clear texel costs what a textured pixel does.
- A record may gain a field that has a default, even though a pattern that lists every field then needs changing.
