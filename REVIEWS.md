# Reviews

## 2027-01-07, of 807a976

**No bug found.**

### For the owner to decide
Each of these follows NOTES.md or README.md, and each could hurt a member. I saw them all. Unless it
says otherwise, it's midnight at latitude 40, her field is 5°, her limit is 9, and a place is an
azimuth and an altitude.

1. **A target can be lost because its guide star sets first.** A rooftop runs from 240 to 330, 20°
   high. Galaxy g at (270, 26.5) has only star s at (270, 22), and galaxy h at (260, 25) has star t
   at (260, 29). She's offered h, with 25 minutes, ahead of g, with 30. She finds h 7 minutes later,
   and then gets `no_star_chain`. Taking g first would have left time for both.
2. **A target can be about to enter a reported cloud.** With a patch at (204.2, 50), she names a
   galaxy at (180, 50), and is told 180 minutes. It's inside the patch 2 minutes later, and for the
   rest of the patch's half hour. Rooftops and fading are looked at 5 minutes ahead, but cloud isn't.
3. **Anyone who joins can shut a site for half an hour, and can do it again.** With 900 bright double
   stars over the sky, a stranger sent 56 reports of cloud and deleted her account. Another member
   then got no target. The organizer can't clear a patch or remove a member.
4. **Cloud counts even on an object that's below the horizon.** A report for one at (180, −2) took
   away a galaxy at (180, 9). So a mistyped id can hide sky from everyone, and can't be taken back.
5. **A second try that works doesn't end a rest.** She reports star t too faint, names it, and reports
   it found. Naming galaxy h, 3° from t, still gets `no_star_chain`. Raising her limit from 9 to 14
   doesn't end a rest either. She has to know to delete the miss.
6. **She can be sent to something behind the Moon.** At 00:00 UTC on 2027-01-22, at longitude 0, a
   galaxy of magnitude 5 at the full Moon's very center is offered, dimmed to 7.99, with 180 minutes.
7. **A wall all the way round has to be written from 0 to 360.** One from 0 to 0, or from 360 to 0, is
   accepted as a mast with no width. With either at 60° high, she's sent to a galaxy at (180, 50).
8. **One object under two ids counts twice.** With two galaxies at the same coordinates on an award,
   she's offered the second after finding the first, and earns it.
9. **A crowded catalog is slow.** With two clumps of 25,000 faint stars, 5.5° apart, naming one star
   took 15 seconds, and 12 such requests at once all got 504 after 30. Another member's requests
   still took under 0.2 seconds meanwhile. A real catalog is unlikely to look like that.

A misspelled query is also ignored without a word. `?Object=h` or `?id=h` gets an ordinary pick,
which may be another object, and `/catalog?from=zz` gets the first page.

### What I tried
- About 18,000 picks from the built server, most of them named, against a picker that I wrote in
  Python. They were at 1,362 sites from latitude −60 to the North Pole, from dusk to dawn, with
  rooftops, haze, clouds, misses and awards. The target, the minutes, the number of hops and the
  reason all agreed, allowing 2 seconds for the clock.
- The Moon was new, so the full Moon, a guide star's setting and the ends of a rest and of a patch
  were tried on the simulated clock, in tests that I didn't commit.
- Ids such as `null`, `007` and `-`, malformed and repeated queries, odd names, the edges of a field
  and of a rooftop, and paging.
- A stranger, a member on the organizer's routes, another member's entry and cursor, a repeat with
  an idempotency key, 260 reports of cloud sent 16 at a time, leaving and joining again, and a change
  of organizer.
- A kill during reports, which lost none of the 1,429 that were acknowledged. A data file that's cut
  short, altered or missing is refused at startup, and so is a second server on the same folder. A
  linked folder works.
- 50,000 objects spread over the sky, with fields from 1° to 180°, and with and without naked-eye
  stars. The slowest pick took 1.4 seconds.
