# Notes

## Open questions
- The spec gives each screen cell one line of sight. A cell is twice as tall as it's wide, so in
  color each half of a cell gets its own, which keeps leaning pickets and drawings square. Is that
  all right?
- The spec doesn't mention saving, so fences and drawings last until you quit. Should they be kept?

## Rules that must always hold
1. Wherever I look, I see the nearest picket that's in the way, and the country only if none is.
2. With the same fences, the same road position always gives exactly the same picture, however I got
   there.
3. When the program says that my frames fit, all the slits show the same frame at once, all the way
   round the road.
4. As I drive forward, my frames play in the order that I drew them.
5. When my frames won't fit, I'm told why, and my fences stay as they were.
6. Planting or moving one fence never destroys another.
