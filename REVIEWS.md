# Reviews

## 2027-01-07, at 9932556
**No bug found.** Everything was tried from a separate project that had added the package.

### What was tried
- **Answers.** `find`, both lists of pairs and `find_paths` matched a separate model in Python, with exact fractions, on 100,000 small drawings and 12 of 68 paths each. They were full of ties, dots, repeated points, turns straight back, rings, near copies of one path, and nearly parallel lines at the coordinate limit.
- **Time.** 23 awkward shapes, such as hubs, piles, combs, spirals, laps of one ring, forks and a map of parcels, at sizes of 100,000 and 400,000. None grew like the square, and the slowest took 3.7 s, for 3.2 million points.
- **Labels.** 13 types, including NaN, optional, borrowed, unique and function values. Nine of them were also released under the caller's own `claim never panics`. A label of 10 MB that's named 100,000 times cost nothing noticeable.
- **Limits and proofs.** Coordinates just out of range and at the ends of `Int`, `stet prove deps`, both `must` lines, and a caller's own claims about meetings, shuffling, fractions and paths.

### Where README.md said too much
It said that a caller's claims can rest on everything that's proved. Two such claims, both true, weren't proved: that `a == b` is the same as `a.compare(b) == 0` for fractions, and that `find_paths` finds a meeting for two copies of a dot. What they need is proved only inside the package. README.md now says so.

### For the owner to decide
Each is documented and looks deliberate, but could hurt a user.
1. **Paths that cross by way of a shared stretch make no crossing.** (-5,0) (5,0) and (0,-5) (0,0) (1,0) (1,5) give one stretch and no meeting, though the second passes from one side of the first to the other. Someone who checks only for crossings misses it, and a stretch doesn't say whether its paths changed sides.
2. **A point that's drawn twice is hidden as a joint.** For two copies of (5,5)-(5,5), `find_pairs_without_joints` lists nothing, though it lists any longer segment that's drawn twice.
3. **An ordinary bus of wires makes about n² names.** The 8,000 paths (0,0) (i,0) (i,5) gave 32 million names in 3.5 s. At that rate 100,000 would give 5 billion, and run out of memory. The owner has already accepted naming everything in each stretch.
4. **A program that says `must not panic` can't be released** if it calls `find`, `find_pairs_without_joints` or `find_paths`, though they're proved never to panic. `must only panic explicitly` works.

## 2027-01-07, second review, at f07d1a2
**No bug found,** though item 5 below comes close. Everything was tried from separate projects, and where the first review didn't look.

### What was tried
- **Large drawings of paths.** `find_paths` matched a new exact model in Python on 120 drawings of 200 to 3,000 paths, with 292,220 meetings and 163,837 stretches. They had rings, laps, dots and partial copies, and many were sheared or stretched toward the coordinate limit. Several drawings ran at once, on separate threads.
- **Fractions and printing.** 379,244 crossings of segments as long as the range allows printed the exact answer, with denominators up to 8 × 10¹⁸. `floor` and `numerator` were right, and `to_float` was within three units in the last place, also near zero. The failures' messages name the right coordinate.
- **Other targets.** JavaScript and Wasm builds printed the same bytes as the native one on all of those. The drawings of test/large.stet and test/large_paths.stet took up to 3 times as long in a development build, and up to 12 times in JavaScript. A web page and a JavaScript library were released, and the library gave TICKET.md's lists.
- **Memory.** It stayed at 13 MB over eight million small calls. The README's 1.5 GB for 8,000 nested segments is right.
- **Misuse.** The compiler refuses emptying a path, building one with braces, changing a denominator, and changing segments whose report is still in use.
- **One package inside another.** Such a program gives the right answers and can be released, also under its own `claim never panics`. But see item 5.

### For the owner to decide
These carry on from the first review's list.

5. **Adding a package that's built on this one ends in errors.** README.md doesn't mention it.
   - Make a package `wrap` that has added `local/crossings`, and has `pub fn count(s: [Segment<Int>]) -> Int { crossings.find(s).meetings.size }`. Its own `stet release` passes. Then run `stet add ../wrap local/wrap` in a new tool.
   - That should pass, as adding `crossings` itself does, and as adding a wrapper of a small package that says `must not panic` does. Instead it exits with 3 and `add: NOT READY`. It prints five `unproved` errors about core/block_list.stet, core/passes.stet and core/stretches.stet, each saying that the author of `local/crossings` needs to fix it.
   - A wrapper of either list of pairs, of `contact` alone, or of `find` and `find_paths` also gets `NOT READY`, and adding `crossings` first doesn't help.
   - It isn't counted as a bug, since the package is still installed, and `stet prove deps` and `stet release` both pass afterward. But it stops a script that checks exit codes, and tells users that the package may panic.
6. **Street maps in ten-millionths of a degree, as OpenStreetMap keeps them, only work within 100° of Greenwich.** A street in San Francisco, at x = -1,224,194,000, fails with `OutOfRange`. NOTES.md gives that limit. A caller who rounds to fit may change what touches what.
7. **Results take some work to save or sort.** A record that holds a `Segment` or an `ExactPoint` can't be declared `is Json`, and a list of `Fraction`s has no `sorted()`. The caller has to copy the numbers into types of their own, and sort with `compare`.
