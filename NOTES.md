# Notes

## Open questions
- **What makes one route worse than another?** The spec says only "their effect on homes". Here it's
  how large the pylons look, added up over every home's summer and winter lists. So a route that
  towers over a few homes can rank below one whose tips show to many. The ranking prints the number
  of homes as well, for a council that would rather go by that.
- **How much do bare trees hide?** The spec doesn't say. Here one can see through up to 50 m of bare
  wood, and no more. That's a judgment and not a measurement, so the clerk can change it.

## Rules that must always hold
1. Making a pylon taller never shrinks the area that sees it.
2. Trees block views without lifting the observer onto their tops, so a wood never shows anyone more
   of a pylon than the bare ground would.
3. Nobody sees more of a pylon in summer than in winter.
4. Each home's count equals the length of its list of visible pylons, and that list has every pylon
   that the home can see, and no other.
5. Routes are ranked from those lists, and a route never ranks behind one that does more harm.
6. Hills and the earth's curve hide what they really would.
7. The maps and the homes' lists agree about what can be seen from a spot.
