# Notes

## Open questions
None.

## What must always hold
1. I'm never sent to, or by way of, something that's below my site's skyline, in a current cloudy patch there, or fainter than my limit, now or in 5 minutes.
2. Each hop between stars fits my field of view.
3. I'm never told to aim a telescope while the Sun is up. For all of the minutes that I'm told I have, the sky stays dark and my target stays above the skyline, and it's within my limit at every fifth one.
4. I'm never told 5 or more minutes fewer than I have before my target is hidden or fades, or dawn comes, unless I'm told 180.
5. Unless I name an object, I'm never offered less time than I need while I could reach a target that has enough. Of those that have enough, what's about to vanish comes before what can wait, unless tonight has shown that it's likely too faint for me.
6. When I name an object, I'm never offered a different one, and nothing changes in my log, my progress or my later answers.
7. A miss holds nothing back once I've gone on to find its object at that site.
8. An object counts once toward an award, however often I see it.
9. Only I can read or change my log, and only the organizer can change the catalog, the sites and the awards.
10. Nobody else can use up a limit on my reports.
11. No request leaves the club without an organizer, or deletes my account without my password.

## Other rules
- Unless she names one, a target is anything in the catalog that she hasn't found, at any site. A plain `star` is one only while it's on an award that she hasn't earned.
- An object that she names is the only target, even if she has found it, it's a plain star on no award, or it's likely too faint. It has to be in view and have a chain, like any other. If it can't be offered, the reason is the first that fits it of `daylight`, `nothing_in_view` and `no_star_chain`.
- When she names an object, an empty or malformed id, or more than one, gets 400 first. Then no setup or a removed site gets 409, and then an id that isn't in the catalog gets 400 with `unknown_object`, even by day.
- An object's dimmed magnitude is its catalog magnitude plus haze, twilight and moonlight, rounded to 0.01. At or below altitude 0 it has none. README.md has the formulas.
- Those formulas take the altitudes of the object, the Sun and the Moon rounded to 0.01°, and `lit` before it's rounded. `lit` is as seen from the Earth's center, as in an almanac.
- A target has to have a chain, and it and each star on the way have to stay above the skyline for the whole of the next 5 minutes. Their dimmed magnitudes have to be within her limit both now and in 5 minutes, and equal is within. Otherwise the next best is offered, or nothing if she named it.
- A chain starts at a star whose catalog magnitude is at most the site's `naked_eye_magnitude`, and whose dimmed magnitude now is at most 1 more than that.
- Targets are put in order by these, each settling only a tie in those above it:
  1. Last come those whose `minutes_left` is less than her `minutes_needed`, with the most time first.
  2. Last come those whose dimmed magnitude now is no brighter than the one kept in a `too_faint` report of hers, at this site, in the last 12 hours, for an object of the same kind. A report that kept null, or that a find has canceled, puts off no other object.
  3. Those with under an hour left come first, soonest first.
  4. Those that were ever clouded over for her come before those she hasn't tried, and then those that were ever too faint at this site, even if they were clouded over too.
  5. Those on an award that she hasn't earned come first.
  6. The soonest to vanish, then the brightest by dimmed magnitude now, then the lowest id.
- A miss takes its object's kind from the catalog when she asks, so a removed object puts off nothing.
- `minutes_left` counts to the first moment that the target is behind the skyline, however soon it comes out again, or to dawn if that's first. It also stops at the last fifth minute before the first one at which the target is past her limit, and brightness isn't judged in between. It's rounded down to a multiple of 5, is at most 180, and takes no account of cloud. The order uses this number, so all that outlast the night tie on time.
- Dawn is the moment when the Sun is first less than 6° below the horizon. With under 5 minutes of dark left, the answer is `daylight`.
- Something that never gets more than 0.02° behind the skyline may count either way. That's an angle on the sky, and not a difference of azimuths.
- A target isn't hurried because its guide stars will set.
- An object that was too faint for her rests for 12 hours at that site, as a target and as a star to hop by. The rest is lifted while its dimmed magnitude now is at least 1.00 brighter than that kept in each of those misses, none of which kept null. Such a miss still counts in the order. Naming an object lifts its own rest, for that answer alone.
- A find cancels by the order of her log, even if the clock was set back in between. It cancels only `too_faint` reports, so a cloudy patch stays.
- A hop may be as long as the field is wide. For a margin, a member gives a smaller field.
- A chain hops only by `star` and `double_star` objects. A target that's itself a naked-eye star is the whole chain, if a chain may start at it.
- The planets aren't known. The Moon only dims things: it's never a target, and doesn't hide what's behind it.
- A report may be about any object in the catalog, offered or not. It's logged for the site in her setup, at the time that it arrives, and keeps the object's dimmed magnitude there and then, whatever its outcome and even by day.
- A cloudy patch is the sky within 15° of the object that was reported, for 30 minutes, and for everyone at that site.
- Cloud is judged now and in 5 minutes, and not in between, against every patch that's current when she asks, even one that ends sooner.
- A patch is centered on where the object is when the report arrives, and doesn't drift. It doesn't say who reported it, and it stays if she deletes the entry or leaves.
- Progress follows her log and the award's current list. Finds from before the award count, and deleting a find or changing the list can undo an earned award.
- Two ids are two objects, even at the same coordinates.
- Anyone who can reach the service may join, and is trusted. Her reports aren't checked against the sky, and the organizer can't clear a patch or remove her.
- The organizer can't read members' logs or progress. A member shows her own progress to claim an award.
- A pick may be slow, or time out, on the crowded catalogs that README.md describes.
- Removing an object or a site keeps the log entries that name it. A member whose site is removed gets 409 until she chooses another.
- The limits are 50,000 objects (5,000 in a request), 360 rooftops at a site, 100 awards of 5,000 objects each, and 20,000 entries in a log. A write that would pass one is refused whole.
- A member may send 200 reports of cloud in any 30 minutes, counting retries, and then gets 429. A restart clears the count.
