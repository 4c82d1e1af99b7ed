# Notes

## Open questions
- Should a slider go below 0 or past 1? The spec gives no range. Today that's refused, since no
  sculpt says what the face should look like there.
- "Surface directions" are taken to be a unit normal for each vertex, worked out from the blended
  triangles. Should normals that an artist has edited be blended instead? Today they can't be given.

## Rules that must always hold
1. With all sliders at zero, I get my neutral mesh back exactly, whatever the face did before.
2. Skipping shapes never moves any vertex by more than my allowance, all of them taken together.
3. The order in which I set the sliders never changes the result.
4. The result matches plain blending, apart from rounding.
5. A corrective does nothing unless both of its sliders are raised.
6. The normals that I get belong to the positions that I get.
7. A call that's refused changes nothing.
