# Reviews

## 2027-01-07, at 9932556
**No bug found.** Everything was tried from a separate project that had added the package.

### What was tried
- **Answers.** `find`, both lists of pairs and `find_paths` matched a separate model in Python, with exact fractions, on 100,000 small drawings and 12 of 68 paths each. They were full of ties, dots, repeated points, turns straight back, rings, near copies of one path, and nearly parallel lines at the coordinate limit.
- **Time.** 23 awkward shapes, such as hubs, piles, combs, spirals, laps of one ring, forks and a map of parcels, at sizes of 100,000 and 400,000. None grew like the square, and the slowest took 3.7 s, for 3.2 million points.
- **Labels.** 13 types, including NaN, optional, borrowed, unique and function values. Nine of them were also released under the caller's own `claim never panics`. A label of 10 MB that's named 100,000 times cost nothing noticeable.
- **Limits and proofs.** Coordinates just out of range and at the ends of `Int`, `stet prove deps`, both `must` lines, and a caller's own claims about meetings, shuffling, fractions and paths.

### Where README.md said too much
It said that a caller's claims can rest on everything that's proved. Two such claims, both true, weren't proved: that `a == b` is the same as `a.compare(b) == 0` for fractions, and that `find_paths` finds a meeting for two copies of a dot. What they need is proved only inside the package. README.md now says so.

### For the owner to decide
Each is documented and looks deliberate, but could hurt a user.
1. **Paths that cross by way of a shared stretch make no crossing.** (-5,0) (5,0) and (0,-5) (0,0) (1,0) (1,5) give one stretch and no meeting, though the second passes from one side of the first to the other. Someone who checks only for crossings misses it, and a stretch doesn't say whether its paths changed sides.
2. **A point that's drawn twice is hidden as a joint.** For two copies of (5,5)-(5,5), `find_pairs_without_joints` lists nothing, though it lists any longer segment that's drawn twice.
3. **An ordinary bus of wires makes about n² names.** The 8,000 paths (0,0) (i,0) (i,5) gave 32 million names in 3.5 s. At that rate 100,000 would give 5 billion, and run out of memory. The owner has already accepted naming everything in each stretch.
4. **A program that says `must not panic` can't be released** if it calls `find`, `find_pairs_without_joints` or `find_paths`, though they're proved never to panic. `must only panic explicitly` works.
