# Notes

## Open questions
- **How large is a cloudy patch, and how long does it last?** The spec doesn't say. Here it's the sky within 15° of the object that was reported, for 30 minutes, and for everyone at that site.
- **What does "fits the field of view" mean?** Here both ends of a hop can be seen at once, so a hop may be as long as the field is wide. For a margin, a member gives a smaller field.
- **What does "already missed" change?** Here an object that was too faint rests for the night, and others like it go last. One that was clouded over gets a second chance ahead of those she hasn't tried.
- **Who may join?** Anyone who can reach the service. Members are trusted: their reports aren't checked against the sky, and one member's clouds hide that patch from the others.
- **May the organizer read members' logs or progress?** Here, no. A member shows her own progress to claim an award.

## What must always hold
1. I'm never sent to something that's below my site's skyline.
2. I'm never sent into a patch that someone at my site has reported cloudy.
3. Each hop between stars fits my field of view.
4. An object counts once toward an award, however often I see it.
5. What's about to vanish comes before what can wait.
6. I'm never told to aim a telescope while the Sun is up.
7. Only I can read or change my log, and only the organizer can change the catalog, the sites and the awards.
