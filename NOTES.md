# Notes

## Open questions
None.

## What must always hold
1. I'm never sent to, or by way of, something that's below my site's skyline, in a current cloudy patch there, or fainter than my limit, now or in 5 minutes.
2. Each hop between stars fits my field of view.
3. I'm never told to aim a telescope while the Sun is up. For all of the minutes that I'm told I have, the sky stays dark and my target stays above the skyline, and it's within my limit at every fifth one.
4. I'm never told 5 or more minutes fewer than I have before my target is hidden or fades, or dawn comes, unless I'm told 180.
5. Unless I name an object, I'm never offered less time than I need while I could reach a target that has enough. Of those that have enough, what's about to vanish comes before what can wait, unless tonight has shown that it's likely too faint for me.
6. When I name an object, I'm never offered a different one, and nothing changes in my log, my progress or my later answers.
7. A miss holds nothing back once I've gone on to find its object at that site.
8. An object counts once toward an award, however often I see it.
9. Only I can read or change my log, and only the organizer can change the catalog, the sites and the awards.
10. Nobody else can use up a limit on my reports.
11. No request leaves the club without an organizer, or deletes my account without my password.

## Other rules
README.md has the main ones. These are the finer points that it leaves out.
- When she names an object, an empty or malformed id, or more than one, gets 400 first. Then no setup or a removed site gets 409, and then an id that isn't in the catalog gets 400 with `unknown_object`, even by day.
- The formulas for a dimmed magnitude take the altitudes of the object, the Sun and the Moon rounded to 0.01°, and `lit` before it's rounded. `lit` is as seen from the Earth's center, as in an almanac.
- `minutes_left` stops when the target first goes behind the skyline, however soon it comes out again. The order uses that rounded number, so all that outlast the night tie on time.
- Something that never gets more than 0.02° behind the skyline may count either way. That's an angle on the sky, and not a difference of azimuths.
- A miss takes its object's kind from the catalog when she asks, so a removed object puts off nothing.
- A miss whose rest is lifted still counts in the order.
- A find cancels by the order of her log, even if the clock was set back in between. It cancels only `too_faint` reports, so a cloudy patch stays.
- A report keeps its dimmed magnitude whatever its outcome, and even by day. Later changes to the site or the catalog don't alter it.
- Cloud isn't judged between now and 5 minutes from now.
- A patch is centered on where the object is when the report arrives, and doesn't drift. It stays if she deletes the entry or leaves.
- Removing an object or a site keeps the log entries that name it. A member whose site is removed gets 409 until she chooses another, or its id is used again.
