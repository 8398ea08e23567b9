# Notes

## Open questions about the spec
- Is "her first hint" the first of the game, or the first about each step? It's taken as the first about each step, which is the stricter reading.
- Should she wait to be asked before she names a ruinous move? She says so at once, since the spec's complaint is that players don't know whether they can still win. She repeats it at each request for a hint.

## Rules that must always hold
1. If there's still a way out, doing what her plainest hints say gets me out.
2. She tells me that I'm trapped when I really am, and never when I'm not.
3. The move that she blames is the one that ruined my escape, and her offer puts me back just before it, however long I've played on.
4. Her first hint never names an object that I haven't discovered.
5. Each watering breaks through exactly one floor, which opens one route and closes another. Nothing else makes the beanstalk grow.
6. A move that's refused costs me nothing.
