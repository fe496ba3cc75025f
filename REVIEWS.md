# Reviews

## 2027-01-07, of 807a976

**No bug found.**

### For the owner to decide
Each of these follows NOTES.md or README.md, and each could hurt a member. I saw them all. Unless it
says otherwise, it's midnight at latitude 40, her field is 5°, her limit is 9, and a place is an
azimuth and an altitude.

1. **A target can be lost because its guide star sets first.** A rooftop runs from 240 to 330, 20°
   high. Galaxy g at (270, 26.5) has only star s at (270, 22), and galaxy h at (260, 25) has star t
   at (260, 29). She's offered h, with 25 minutes, ahead of g, with 30. She finds h 7 minutes later,
   and then gets `no_star_chain`. Taking g first would have left time for both.
2. **A target can be about to enter a reported cloud.** With a patch at (204.2, 50), she names a
   galaxy at (180, 50), and is told 180 minutes. It's inside the patch 2 minutes later, and for the
   rest of the patch's half hour. Rooftops and fading are looked at 5 minutes ahead, but cloud isn't.
3. **Anyone who joins can shut a site for half an hour, and can do it again.** With 900 bright double
   stars over the sky, a stranger sent 56 reports of cloud and deleted her account. Another member
   then got no target. The organizer can't clear a patch or remove a member.
4. **Cloud counts even on an object that's below the horizon.** A report for one at (180, −2) took
   away a galaxy at (180, 9). So a mistyped id can hide sky from everyone, and can't be taken back.
5. **A second try that works doesn't end a rest.** She reports star t too faint, names it, and reports
   it found. Naming galaxy h, 3° from t, still gets `no_star_chain`. Raising her limit from 9 to 14
   doesn't end a rest either. She has to know to delete the miss.
6. **She can be sent to something behind the Moon.** At 00:00 UTC on 2027-01-22, at longitude 0, a
   galaxy of magnitude 5 at the full Moon's very center is offered, dimmed to 7.99, with 180 minutes.
7. **A wall all the way round has to be written from 0 to 360.** One from 0 to 0, or from 360 to 0, is
   accepted as a mast with no width. With either at 60° high, she's sent to a galaxy at (180, 50).
8. **One object under two ids counts twice.** With two galaxies at the same coordinates on an award,
   she's offered the second after finding the first, and earns it.
9. **A crowded catalog is slow.** With two clumps of 25,000 faint stars, 5.5° apart, naming one star
   took 15 seconds, and 12 such requests at once all got 504 after 30. Another member's requests
   still took under 0.2 seconds meanwhile. A real catalog is unlikely to look like that.

A misspelled query is also ignored without a word. `?Object=h` or `?id=h` gets an ordinary pick,
which may be another object, and `/catalog?from=zz` gets the first page.

### What I tried
- About 18,000 picks from the built server, most of them named, against a picker that I wrote in
  Python. They were at 1,362 sites from latitude −60 to the North Pole, from dusk to dawn, with
  rooftops, haze, clouds, misses and awards. The target, the minutes, the number of hops and the
  reason all agreed, allowing 2 seconds for the clock.
- The Moon was new, so the full Moon, a guide star's setting and the ends of a rest and of a patch
  were tried on the simulated clock, in tests that I didn't commit.
- Ids such as `null`, `007` and `-`, malformed and repeated queries, odd names, the edges of a field
  and of a rooftop, and paging.
- A stranger, a member on the organizer's routes, another member's entry and cursor, a repeat with
  an idempotency key, 260 reports of cloud sent 16 at a time, leaving and joining again, and a change
  of organizer.
- A kill during reports, which lost none of the 1,429 that were acknowledged. A data file that's cut
  short, altered or missing is refused at startup, and so is a second server on the same folder. A
  linked folder works.
- 50,000 objects spread over the sky, with fields from 1° to 180°, and with and without naked-eye
  stars. The slowest pick took 1.4 seconds.

## 2027-01-07, of 3a18b4d

**No bug found.** This one looked where the review above didn't.

### For the owner to decide
These add to the nine above, and assume the same site and member. I saw them all.

10. **With a large catalog, she's nearly always sent to something that has 5 minutes left.** I made up
    a sky of 6,146 stars and 2,000 clusters, nebulae and galaxies, with rooftops 10° to 34° high and
    a limit of 10. She found one target every 10 minutes for 6 hours, which I played by moving the
    site east. Of 36 offers, 35 had 5 minutes and one had 10. Some took 10 or 11 hops, and none was
    above 36°. She can't ask for more time, except by naming an object.
11. **An id that's used again inherits the old one's past.** She finds cluster x1. The organizer
    removes it, adds a nebula elsewhere as x1, and makes an award of that. She has earned it at once,
    and isn't offered the nebula. Likewise, if her site is removed and its id is given to a place 5°
    further north, her 409 ends without her choosing it, and the old site's cloud hides the new one's
    sky.
12. **A miss in twilight costs her the object for the night.** At 17:25 UTC on 2027-01-07, at
    longitude 0, she's offered a galaxy of magnitude 6.5 at (90, 40), dimmed to 8.48, and reports it
    too faint. At 19:00 and 23:00 it's almost 2 magnitudes brighter, but she's told `nothing_in_view`
    unless she names it.
13. **Nobody can change a password.** There's no route for it, and restarting with a new
    `ORGANIZER_PASSWORD` leaves the old one working, without a warning. An organizer whose password
    has leaked stays one until that account leaves. A member who forgets hers can't get back to her
    log.
14. **One person with many accounts can fill the memory, and then others' reports are refused.** That
    goes against the aim of rule 8 in NOTES.md. With `STET_MEMORY=64M`, 25 accounts sent 487,036
    reports in 140 seconds. Another member, with one entry in her log, then got 507 for each report,
    even after deleting that entry, and 503 for logging in. At 256M, 1.8 million reports got a new
    member 503, and reports still worked. I don't count it as a bug, since it's the server library's
    limit, I had lowered it, and members are trusted.
15. **A report made while the server's clock is fast outlasts its time once that's put right.** With
    the clock 10 days fast, she reports one galaxy clouded over and another too faint. After it's
    corrected, neither is offered that night, the next, or 5 days later. She can delete the miss, but
    nobody can clear the patch.
16. **An award can be earned with something that never rises.** She reports the Small Magellanic
    Cloud found, at latitude 40, and earns an award for it. Only her private log shows that it had no
    dimmed magnitude.
17. **Two sites at one place don't share their clouds.** With a roof and a lawn at the same
    coordinates, a member on the lawn reports a galaxy clouded over, and one on the roof is then sent
    to it.
18. **A cluster that's plain to the naked eye still needs a guide star.** Naming one of magnitude 1.6
    at (260, 45), with no star near it in the catalog, gets `no_star_chain`.

### What I tried
- A real upgrade. The build of fd935b3, from before the first review, saved 50,000 objects, 360
  rooftops, an award and 3,006 reports. Today's build read them all back the same, and its sessions,
  a password and an idempotency key still worked.
- The ticket's "as it is today, and as fast", against the build of 0e4c20d on that data. The stars
  were crowded along the Milky Way, and the galaxies in Virgo. All 48 pairs of picks, with fields from
  0.25° to 60°, had the same target, minutes and chain, and both builds took 0.04 to 0.15 seconds.
  When 150 members asked at once, all were answered in 6 seconds.
- A limit that's equal to a dimmed magnitude, at every hundredth from −2 to 15.99. A hop that's equal
  to the field, and one just over, for 1,162 fields. Objects at the pole, at the zenith and at `ra`
  360.
- Odd JSON: exponents, NaN, null, too many decimals, repeated or unknown fields, and half a
  surrogate pair. Also a catalog upload that's cut short.
- Names that resemble the organizer's, asking for a role on joining, logging out, wrong passwords,
  and adding an organizer under a taken name, an email address or a short password.
- Races: saving an award while its object is removed and reported, picks while the catalog is
  replaced, 130 awards sent 16 at a time, and paging through a log while it changes.
- On the simulated clock, in tests that I didn't commit: a power failure just after leaving, a clock
  that's set back, and dates from 1970 to 2100.
