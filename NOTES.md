# Notes

## Open questions
- **What is a moment?** The spec doesn't say whether only frames count. Here every 120th of a second
  does, so the frame rate can't change the choice, and the chosen moment may fall between frames.
- **What is visibly wet?** Here it's a pixel that holds at least a fixed amount of water, on the
  surface and in the pores together.

## Rules that must always hold
1. No water goes missing, and none comes from nowhere. Every whole unit that I dipped is in the
   brush, on the stone or in the air.
2. A dry bristle leaves no mark, and a bristle gives only the water that it carries itself.
3. The chosen moment has the most visibly wet pixels. Of several that tie, it's the earliest.
4. What's counted is what I see: a pixel is drawn darker than dry stone exactly when it counts as
   visibly wet.
5. My writing always dries away in the end.
6. The same script always gives the same pictures.
