# Next Object Before It Sets

This is an observing guide for an astronomy club whose members watch from between city rooftops. It's
an HTTP service that tells each member what to look at next, favoring what's about to vanish, and
gives her a chain of stars to follow there. The organizer supplies a catalog, the sites with their
skylines, and the awards. A member reports how each try went, and her reports make a log that steers
her later targets and counts toward the awards.

## Trying it

Build the server and start it. It keeps its data in data/, and runs until you stop it.

    stet build
    ORGANIZER_NAME=olga ORGANIZER_PASSWORD='a long password' tmp/main

Run the rest in a second terminal, with curl 7.82 or later. First the organizer signs in, and adds
three objects, a site in Chicago and an award.

    token() { sed 's/.*"token":"\([^"]*\)".*/Authorization: Bearer \1/'; }
    olga=$(curl -s 127.0.0.1:8080/login --json '{"name":"olga","password":"a long password"}' | token)
    curl 127.0.0.1:8080/catalog -H "$olga" --json '{"objects":[
      {"id":"mirach","name":"Mirach","kind":"star","ra":17.433,"dec":35.6206,"magnitude":2.05},
      {"id":"mu-and","name":"Mu Andromedae","kind":"star","ra":14.1884,"dec":38.4993,"magnitude":3.87},
      {"id":"m31","name":"Andromeda Galaxy","kind":"galaxy","ra":10.6847,"dec":41.2691,"magnitude":3.4}]}'
    curl -X PUT 127.0.0.1:8080/sites/roof -H "$olga" --json '{"name":"Library roof",
      "latitude":41.88,"longitude":-87.63,"skyline":[{"from":280,"to":330,"altitude":15}]}'
    curl -X PUT 127.0.0.1:8080/awards/first -H "$olga" --json '{"name":"First galaxy","objects":["m31"]}'

Then a member joins, says where she is and what she observes with, and asks for her next target.

    ann=$(curl -s 127.0.0.1:8080/join --json '{"name":"ann","password":"another password"}' | token)
    curl -X PUT 127.0.0.1:8080/me/setup -H "$ann" --json '{"site":"roof","field_of_view":5,"limiting_magnitude":9}'
    curl 127.0.0.1:8080/me/next -H "$ann"

The answer goes by the real clock. At midnight in Chicago on 7 January 2027, it's this one,
which sends her from Mirach to the Andromeda Galaxy in two hops, and gives her 40 minutes.

    {"target":"m31","minutes_left":40,"chain":[
      {"id":"mirach","name":"Mirach","kind":"star","magnitude":2.05,"dimmed_magnitude":2.54,
       "altitude":22.22,"azimuth":298.80},
      {"id":"mu-and","name":"Mu Andromedae","kind":"star","magnitude":3.87,"dimmed_magnitude":4.38,
       "altitude":21.86,"azimuth":302.96,"hop":3.88},
      {"id":"m31","name":"Andromeda Galaxy","kind":"galaxy","magnitude":3.4,"dimmed_magnitude":3.92,
       "altitude":21.40,"azimuth":307.08,"hop":3.86}],
     "reason":null,"moon":{"altitude":-73.59,"azimuth":24.28,"lit":0.00}}

At other times she may get no target. `target` is then null, the chain is empty, and `reason` says why.

- By day in Chicago, the reason is `daylight`.
- When the galaxy is down, or is behind the rooftop, the reason is `nothing_in_view`.
- When the galaxy is in view but Mirach or Mu Andromedae isn't, the reason is `no_star_chain`.

Whatever the answer was, she can report the galaxy found, and see that she has earned the award.

    curl 127.0.0.1:8080/me/log -H "$ann" --json '{"object":"m31","outcome":"found"}'
    curl 127.0.0.1:8080/awards -H "$ann"

That was the only target in this catalog, so from now on she gets `nothing_in_view` all night.

## How a target is picked

**A target** is anything in the catalog that she hasn't found, at any site. A plain `star` is one only
while it's on an award that she hasn't earned. She's offered the first target, in the order below,
that's in view and has a chain.

**An object is in view** if all of these are true:
- It stays above her site's skyline for the whole of the next 5 minutes.
- It's outside every current cloudy patch, both now and in 5 minutes, even one that ends sooner.
- Its dimmed magnitude is within her `limiting_magnitude`, both now and in 5 minutes. Equal is within.
- It isn't resting after a miss.

**A chain** starts at a star that she can see with the naked eye, and has the fewest hops that reach
the target. Each stop is in view, and each before the target is a `star` or a `double_star`. A hop may
be as long as her field is wide, so for a margin she gives a smaller field. The first star's catalog
magnitude is at most the site's `naked_eye_magnitude`, and its dimmed magnitude now is at most 1 more
than that. A target that's such a star is the whole chain.

**`minutes_left`** counts until the target first goes behind the skyline, or fades past her limit, or
until dawn. It's rounded down to a multiple of 5, and is at most 180. Brightness is only judged at
every fifth minute, and the count stops at the last one before the target is too faint. Dawn is when
the Sun is first less than 6° below the horizon, and with under 5 minutes of dark left the answer is
`daylight`.

**The order** is set by these rules, each of which only settles a tie in those above it.
1. Targets with less time than her `minutes_needed` come last, with the most time first.
2. Those that are likely too faint for her come last.
3. Those with under an hour left come first, soonest first.
4. Those that were ever clouded over for her come before those that she hasn't tried. After both come
   those that were ever too faint for her at this site, even if they were clouded over too.
5. Those on an award that she hasn't earned come first.
6. The soonest to vanish comes first, then the one that looks brightest now, and then the lowest id.

With a large catalog there's always something with just 5 minutes left. To get more time, she raises
`minutes_needed` in her setup.

### Naming an object

For an old favorite, or a second try at a miss, she gives its id.

    curl '127.0.0.1:8080/me/next?object=m31' -H "$ann"

That object is then the only target, even if she has found it, it's a plain star on no award, it's
likely too faint, or it has less time than she needs. If it's resting, that's lifted for this answer
alone, but other resting stars still aren't hopped by. It has to be in view and have a chain, like any
other. If it can't be offered, the reason is the first that fits it of `daylight`, `nothing_in_view`
and `no_star_chain`. Naming an object changes nothing in her log, her progress or her later answers.

### Haze, twilight and the Moon

A member gives her `limiting_magnitude` for a moonless sky overhead, and the service allows for the
rest. An object's **dimmed magnitude**, at a site and a moment, is its catalog magnitude plus the three
amounts below, rounded to 0.01. At or below altitude 0 it has none.

- **Haze** adds `haze` × (1 / sin(altitude) − 1), where the organizer sets each site's `haze`. At the
  usual 0.3, an object loses nothing overhead, 0.3 at 30° up, and 1.43 at 10° up.
- **Twilight** adds 0.25 for each degree that the Sun is above −14°, in proportion.
- **Moonlight** adds lit² × (1 + near / 15), while the Moon's center is above altitude 0. Here lit is
  the lit fraction of its disk, and near is the degrees by which the object is closer to it than 30°,
  or 0. Rooftops and cloud don't block moonlight.

Every answer has `moon`, whether it's up or not. That gives its `altitude` and `azimuth` from her site,
without refraction, and the fraction of its disk that's `lit`.

## What a report does

She may report on any object in the catalog, whether or not it was offered. The report is logged for
the site in her setup, at the time that it arrives, and keeps the object's `dimmed_magnitude` there
and then. That's null if the object had none, and in reports that an older release saved.

**`found`** counts the object toward each award that lists it, once. Progress follows her log and the
award's current list, so earlier finds count, and deleting a find or changing the list can undo an
award. Only she can see her log and her progress, so she shows them herself to claim an award.

**`clouded_over`** makes a cloudy patch of the sky within 15° of the object. It lasts for 30 minutes,
and counts for everyone at that site.

**`too_faint`** is a miss, which does two things for her at that site for 12 hours.
- The object **rests**, so it's neither a target nor a star to hop by. A miss doesn't rest it while it
  looks at least 1.00 brighter than the miss kept, as it may once twilight is over, and rests it again
  if it dims. A miss that kept null rests it throughout. With several misses, it rests while any one
  of them rests it.
- Any object of the same kind is **likely too faint** while it looks no brighter than the miss kept.
  So a miss low in the haze says little about what's overhead. One that kept null puts off no other
  object.

A find cancels her misses of that object, at that site, that are older in her log. A canceled miss
does neither of those things. It stays in her log, and counts again if she deletes the find.

## Running a club

The server listens on `HOST` and `PORT` (127.0.0.1:8080), and keeps its data in `DATA` (data/).
`ORGANIZER_NAME` and `ORGANIZER_PASSWORD` create the organizer's account the first time.

To add another organizer, restart it with a new `ORGANIZER_NAME` and her `ORGANIZER_PASSWORD`. Those
who are organizers already stay so. The name can't be a member's, or one that `ORGANIZER_NAME` has had
before, or else nobody is added. The club's only organizer can't leave, and gets 409 until there's
another.

### The API

| Route | Who | What |
|-|-|-|
| `POST /join`, `POST /login` | anyone | `name`, `password`. The reply has a `token` |
| `POST /logout`, `DELETE /me` | member | Leaving deletes her setup and log, and always takes her `password`. A wrong or missing one gets 403 |
| `PUT /me/setup`, `GET /me/setup` | member | `site`, `field_of_view` (its width), `limiting_magnitude`, and `minutes_needed` (a multiple of 5 from 5 to 60, and 5 if left out) |
| `GET /me/next` | member | Her next target, and the chain of stars that ends at it. With `?object=ID`, the target is that object |
| `POST /me/log` | member | `object`, and `outcome`: `found`, `too_faint` or `clouded_over` |
| `GET /me/log`, `DELETE /me/log/:id` | member | Her log, newest first, and taking a report back |
| `GET /awards`, `GET /awards/:id` | member | Her progress, and one award's checklist |
| `GET /catalog`, `GET /sites`, `GET /sites/:id/clouds` | member | What the club shares |
| `POST /catalog` | organizer | Adds or replaces `objects`. A `kind` is `star`, `double_star`, `cluster`, `nebula` or `galaxy` |
| `PUT /sites/:id` | organizer | `name`, `latitude`, `longitude`, `skyline`, `naked_eye_magnitude` (3 if left out), and `haze` (0 to 1, and 0.3 if left out) |
| `PUT /awards/:id` | organizer | `name`, `objects`, and how many are `needed` (all if left out) |
| `DELETE /catalog/:id`, `/sites/:id`, `/awards/:id` | organizer | Removes one |

- Every angle is in degrees, even `ra`. Coordinates are J2000, and east longitude is positive.
- Azimuth runs clockwise from north. Each rooftop in a skyline hides the sky up to its `altitude`,
  between `from` and `to`, going clockwise. Those and the field of view take two decimal places.
- A wall all round runs from 0 to 360, and a mast needs some width. A site with a rooftop whose `from`
  equals its `to`, or that runs from 360 to 0, gets 400. If an older release saved one, it's still a
  mast, until the site is next saved.
- Ids are small letters, digits, `-` and `_`.
- The catalog, the sites and the log come in pages. Pass a page's `next` as `?from=`, and `limit` for
  up to 1,000 items.
- Naming, reporting or listing on an award an id that isn't in the catalog gets 400 with
  `unknown_object`.

NOTES.md has the rules that must always hold, and a few finer points.

## Limits

**Accounts and trust**
- Anyone who can reach the service may join, and is trusted, so run it where only the club can reach
  it. Reports aren't checked against the sky, and one member's reports of cloud can hide a site's
  whole sky from the others. The organizer can't clear a patch or remove a member.
- No password can be changed or recovered, even by restarting with a new `ORGANIZER_PASSWORD`.
- Enough accounts can fill the server's memory, and then others' reports are refused.

**Ids and queries**
- Two ids are two objects, even at the same coordinates. With both m31 and ngc-224 on an award, one
  galaxy would count twice, so list each object once.
- An id that's used again inherits the old object's reports, or the old site's members, misses and
  cloud.
- A misspelled query is ignored, so `?Object=m31` gets an ordinary pick.

**What a pick doesn't allow for**
- The planets aren't known. The Moon only dims things, and is never a target and hides nothing.
- A target isn't hurried because its guide stars will set. They only have to stay up for 5 minutes.
- A target that's plain to the naked eye still needs a chain, unless it's a star.
- `minutes_left` takes no account of cloud, so after 5 minutes a target may move into a patch.
- Cloud counts even on an object that's below the horizon, and isn't shared between sites at one place.
- Raising her limit doesn't end a rest.

**The clock, and upgrades**
- A report that's made while the server's clock is fast outlasts its time once that's put right.
- An older release may refuse data that a newer one has opened, so back it up first.

**Sizes and speed**
- The catalog holds 50,000 objects, and a request may add 5,000. A site may have 360 rooftops, the club
  100 awards of 5,000 objects each, and a log 20,000 entries. A write that would pass one of those
  limits is refused whole.
- A member may send 200 reports of cloud in any 30 minutes, counting retries, and then gets 429. A
  restart clears the count.
- With a full catalog that's spread over the sky, a full log and 2,200 patches, a pick takes about half
  a second. A crowded catalog is far slower. With 25,000 galaxies just out of reach of 25,000 stars, a
  pick took 18 seconds. With a target among 25,000 faint stars that are just out of reach of 25,000
  others, named or not, it got 504 after 30 seconds.

## What's proved, and what's only tested

`stet prove --thorough` checks the proofs, and `stet test --thorough --scripts` runs the tests. The
proofs take the store and sign-in on trust, and say nothing of a request that panics or runs out of
time. They cover what goes into a reply, and not how it's written as JSON.

### Proved of every pick

These hold of every pick that `/me/next` makes, given the catalog, her site, its clouds, her setup and
her log. The proofs take the program's altitudes, azimuths and dimmed magnitudes as right, both now
and later in the night. Working those out is only tested.

**Where she's sent**
- Each stop of the chain is the catalog's object of that id. It's above the skyline, now and for the
  next 5 minutes.
- Each stop is more than 15° from the center of every current cloudy patch at her site, both now and
  in 5 minutes. It may move into one afterward.
- Each stop is within her limit, now and in 5 minutes, and shows its dimmed magnitude now.
- No stop was too faint for her at that site in the last 12 hours, unless she names it, a find
  there comes later in her log, or it now looks at least 1.00 brighter than that miss kept.
- The chain starts at a naked-eye star whose dimmed magnitude is at most `naked_eye_magnitude` + 1.
  Each stop before the target is a star, and no hop is longer than her field of view is wide.
- If she names an object, she's never offered a different one, and the chain ends at it. If she
  doesn't, the target isn't one that she has found.

**How long she has**
- `minutes_left` is a multiple of 5, from 5 to 180.
- For that long, the sky stays dark and the target stays above the skyline. It's within her limit at
  every fifth minute.
- Unless it's 180, she doesn't have 5 minutes more. By then it has got light or the target has gone
  behind the skyline, or at that moment it's past her limit.

**What she's offered**
- The answer is always `daylight` while it's light, which is when the Sun is less than 6° below the
  horizon. Otherwise it's `daylight` only if it gets light within 5 minutes.
- At any other time, she's offered a target whenever a chain leads to one. If she names an object,
  that's the only target, whatever her log and the awards say of it.
- No target that she could reach comes before the one that she's offered, in the order above. So
  she's never kept on something that can wait while one that she could reach has under an hour left,
  unless that one has less time than she needs or is likely too faint. That hour is the target's own,
  and its guide stars may set sooner.
- She's only offered less than her `minutes_needed` if no target that she could reach has more.
- A miss neither rests its object nor makes any likely too faint once a find of that object, at that
  site, comes later in her log.
- When it isn't `daylight`, the answer is `nothing_in_view` just when no target is in view. An object
  is out of view only if it's behind the skyline at some moment in the next 5 minutes, is in a current
  patch or past her limit either now or in 5 minutes, or is resting after a miss and isn't named.
- A well-formed request from a signed-in member is refused just when she has no setup, her site has
  been removed, or the id that she names isn't in the catalog.

Some of those rest on three facts about the sky, which are only tested:
- An object keeps close to the direct way between two positions that are 5 minutes apart. Staying
  above the skyline is proved outright at every fifth minute, and needs this in between, where an
  object may get up to 0.02° behind it.
- If the Sun is more than 6° down at both ends of 5 minutes, it doesn't get light in between. Staying
  dark is proved outright at every fifth minute, and needs this in between.
- The search looks far enough around each star to find all that are one hop away. That no chain is
  overlooked, and so no better target, needs this.

### Proved of the awards
- Her progress is the number of the award's objects that her log has a find of, and it's `earned`
  just when that reaches `needed`. A checklist sorts the objects by the same log.
- A report adds one if it's her first find of an object on the list, and otherwise nothing. Seeing
  one object again and again never earns an award that needs two, and a later report never undoes
  an award. Objects are told apart by id, so one that's listed under two ids counts twice.

### Proved of every route that saves
- Only the organizer changes the catalog, the sites and the awards, and an award is saved only with
  objects that are in the catalog.
- A site is saved only if each of its rooftops has some width.
- Nobody changes another member's setup or log.
- A report is logged for her site, at the time that it arrives. A report of cloud leaves a patch at
  that site for 30 minutes, and no patch is edited or removed before its time is up.
- An account is only removed by its own member's request, after her password has been confirmed.

### Proved of privacy
A member's rows are only opened for the member who is signed in. Other members' setups and logs make
no difference to her next target or her awards, or to a refusal of those. The cloudy patches do, since
they're shared.

### Checked, but not proved
The compiler checks that `/me/next` saves nothing, whether she names an object or not.

The server checks these on every change, and saves nothing if one is false.
- A report keeps its object's dimmed magnitude on arrival, and its patch is centered on its object.
- An object stays in the catalog while an award lists it.
- An organizer's change leaves the club with one.
- The limits on what's stored hold.

### Only tested
- The positions of the stars and the Sun are right, and the formulas for angles are good trigonometry.
  They're compared with a textbook's worked examples, and with separate formulas at any place from
  2000 to 2060, to 0.02°.
- The Moon is right, and so is the `moon` in a reply. It's compared with a textbook's worked examples,
  with five eclipses, and with separate formulas at any place from 2000 to 2060, to 0.07° and 0.003 of
  `lit`.
- A dimmed magnitude follows the formulas for haze, twilight and moonlight. It's compared with worked
  cases, and with separate formulas at any place, time and haze.
- An object keeps close to the direct way between two positions, so no mast is missed. Objects are
  watched second by second, at any site, past rooftops of any width. So is the Sun, around any dawn or
  dusk, and through polar dawns that last a minute.
- The chain has the fewest hops, so a named star at which one may start is the whole of it. Whole
  picks, named or not, are also compared with a plain picker that has its own astronomy, at any site
  and under rooftops, masts, clouds, haze and the Moon.
- Naming an object leaves her later answers as they were.
- A valid request is accepted, and a refusal has the right status and code. What's stored and read back
  is what was sent.
- Her log is in the order that her reports arrived, even if the clock is set back.
- Each route passes on the real caller, the time and the id that she names, and `/me/next` hands the
  picker all that it has read, such as her log and her field of view.
- The limit on a member's reports of cloud holds, and nobody else's reports use up a limit of hers.
- No other reply, such as a page of her log, gives away what someone else has reported, and a patch
  doesn't say who reported it. How long a reply takes isn't tested for leaks.
- Data that older releases saved still opens, with nothing lost.
- Reports survive crashes, members can act at the same time, and leaving deletes her setup and log.
- The server still answers when it's filled to each of the sizes above.
