# Notes

## Open questions
- **What if the required models alone don't fit?** The spec only lets optional ones go. So the frame is refused, with the number of packets that it needs, and the frame that's waiting for the painter is kept.
- **What makes a model the farthest?** Here it's the straight-line distance from the camera to the middle of the model's bounding box, so turning the camera never reorders the models.
- **May a small far model use room that a dropped nearer one left?** Here it may not, since the spec drops the farthest first.
- **What is a stall count?** Both the number of waits and their length in simulated cycles are returned. The spec gives no speeds or sizes, so they're settings.

## Rules that must always hold
1. A packet is never overwritten before it is painted: every frame that I submit comes back once, a frame later, just as I submitted it.
2. Farther buckets are always drawn first, and the order inside a bucket is fixed.
3. A frame never uses more packets than its buffer holds.
4. A model is drawn whole or dropped whole, and a required one is never dropped.
5. Models are dropped farthest first, and only while space is short.
6. A unit stalls only while the other is working, and every cycle is counted as work or as a stall.
7. Triangles that share an edge leave no gap and paint no pixel twice.
