# Next Object Before It Sets

An observing guide for an astronomy club, as an HTTP service. The organizer supplies a catalog, the
sites with their skylines, and the awards. A member asks for her next target, follows a chain of
stars to it, and reports how it went. Her reports make a log that counts toward the awards.

## Running it

    stet build
    ORGANIZER_NAME=olga ORGANIZER_PASSWORD='a long password' tmp/main

It listens on `HOST` and `PORT` (127.0.0.1:8080), and keeps its data in `DATA` (data/). The two
settings above create the organizer's account the first time.

To add another organizer, restart it with a new `ORGANIZER_NAME` and her `ORGANIZER_PASSWORD`. Those
who are organizers already stay so. The name can't be a member's, or one that `ORGANIZER_NAME` has had
before, or else nobody is added. The club's only organizer can't leave, and gets 409 until there's
another.

Anyone who can reach the service may join, and is trusted: one member's reports of cloud can hide a
site's whole sky from the others. So run it where only the club can reach it.

The organizer sets up the club:

    token() { sed 's/.*"token":"\([^"]*\)".*/Authorization: Bearer \1/'; }
    olga=$(curl -s 127.0.0.1:8080/login --json '{"name":"olga","password":"a long password"}' | token)
    curl 127.0.0.1:8080/catalog -H "$olga" --json '{"objects":[
      {"id":"mirach","name":"Mirach","kind":"star","ra":17.433,"dec":35.6206,"magnitude":2.05},
      {"id":"mu-and","name":"Mu Andromedae","kind":"star","ra":14.1884,"dec":38.4993,"magnitude":3.87},
      {"id":"m31","name":"Andromeda Galaxy","kind":"galaxy","ra":10.6847,"dec":41.2691,"magnitude":3.4}]}'
    curl -X PUT 127.0.0.1:8080/sites/roof -H "$olga" --json '{"name":"Library roof",
      "latitude":41.88,"longitude":-87.63,"skyline":[{"from":280,"to":330,"altitude":15}]}'
    curl -X PUT 127.0.0.1:8080/awards/first -H "$olga" --json '{"name":"First galaxy","objects":["m31"]}'

List each object once. Two ids are two objects, so with both m31 and ngc-224 on an award, one galaxy
would count twice.

A member goes observing:

    ann=$(curl -s 127.0.0.1:8080/join --json '{"name":"ann","password":"another password"}' | token)
    curl -X PUT 127.0.0.1:8080/me/setup -H "$ann" --json '{"site":"roof","field_of_view":5,"limiting_magnitude":9}'
    curl 127.0.0.1:8080/me/next -H "$ann"
    curl 127.0.0.1:8080/me/log -H "$ann" --json '{"object":"m31","outcome":"found"}'
    curl 127.0.0.1:8080/awards -H "$ann"

`/me/next` goes by the real clock. Around midnight in Chicago in early January, it answers like this:

    {"target":"m31","minutes_left":25,"chain":[
      {"id":"mirach","name":"Mirach","kind":"star","magnitude":2.05,"dimmed_magnitude":2.65,
       "altitude":19.57,"azimuth":300.95},
      {"id":"mu-and","name":"Mu Andromedae","kind":"star","magnitude":3.87,"dimmed_magnitude":4.48,
       "altitude":19.34,"azimuth":305.05,"hop":3.88},
      {"id":"m31","name":"Andromeda Galaxy","kind":"galaxy","magnitude":3.4,"dimmed_magnitude":4.02,
       "altitude":19.00,"azimuth":309.12,"hop":3.86}],
     "reason":null,"moon":{"altitude":-72.14,"azimuth":35.06,"lit":0.00}}

`minutes_left` counts until the target meets the skyline or fades past her limit, or until dawn,
whichever is first. It takes no account of cloud. The target and each star on the way are more than
15° from the center of every current cloudy patch, both now and in 5 minutes, even if the patch ends
sooner. After that they may move into one.

What's about to vanish comes first, so with a large catalog there's always something with 5 minutes
left. To get more, raise `minutes_needed` in your setup, which is 5 until you do. Targets with less
than that come after all others, even those that are likely too faint, and among them the one with
the most time comes first. It makes no difference to an object that you name, and guide stars only
have to stay up for 5 minutes.

When there's no target, `target` is null, and `reason` is `daylight`, `nothing_in_view` or
`no_star_chain`.

Every answer has `moon`, whether it's up or not: its `altitude` and `azimuth` from her site, without
refraction, and the fraction of its disk that's `lit`.

## Naming an object

For an old favorite, or a second try at a miss, give its id:

    curl '127.0.0.1:8080/me/next?object=m31' -H "$ann"

It's the usual answer, with that object as its `target` and a chain to it with the fewest hops.

- You may name anything in the catalog, even if you've found it, it's a plain star on no award, or
  it's likely too faint. Your choice takes the place of the order, however soon another target
  vanishes.
- If it's resting after a miss, that's lifted for this answer alone. Other resting stars still aren't
  hopped by.
- A named star at which a chain may start is the whole chain.
- If you can't be offered it, `target` is null, and `reason` is about that object: `daylight`,
  `nothing_in_view` if it's hidden, clouded or past your limit, or `no_star_chain` if a chain is all
  that it lacks.
- An id that isn't in the catalog gets 400 with `unknown_object`, at any hour. An empty or malformed
  one gets 400 too.

Naming an object changes nothing in your log, your progress or your later answers.

## Haze, twilight and the Moon

An object's **dimmed magnitude**, at a site and a moment, is its catalog magnitude plus these three,
rounded to 0.01. At or below altitude 0 it has none.

- **Haze:** `haze` × (1 / sin(altitude) − 1). The organizer sets each site's `haze`, from 0 to 1. At
  the usual 0.3, an object loses nothing overhead, 0.3 at 30° up, and 1.43 at 10° up.
- **Twilight:** 0.25 for each degree that the Sun is above −14°, in proportion.
- **Moonlight:** lit² × (1 + near / 15), while the Moon's center is above altitude 0. Here lit is the
  lit fraction of its disk, and near is the degrees by which the object is closer to it than 30°, or
  0. Rooftops and cloud don't block moonlight.

**Give your `limiting_magnitude` for a moonless sky overhead,** since the service allows for the rest.
It applies to dimmed magnitudes, and each stop of a chain shows its own as `dimmed_magnitude`.

- The target and each star on the way are within your limit, both now and in 5 minutes. Equal is
  within. What's past it isn't in view.
- A chain starts at a naked-eye star whose dimmed magnitude now is at most the site's
  `naked_eye_magnitude` + 1.
- Fading is vanishing. `minutes_left` stops at the last fifth minute before the first one at which
  the target is past your limit, and brightness isn't judged in between. So a galaxy that's sinking
  into haze, or that the rising Moon will wash out, is hurried.
- Of targets that otherwise tie, the one that looks brightest now comes first.

Each report keeps its object's dimmed magnitude on arrival, and shows it as `dimmed_magnitude` in its
reply and in your log. Later changes to the site or the catalog don't alter it. It's null if the
object had none, and in reports that an older release saved.

A miss low in the haze says little about what's overhead. A target is likely too faint, and is put
off, just when its dimmed magnitude now is no brighter than the one kept in a `too_faint` report of
yours, at this site, in the last 12 hours, for an object of the same kind. A report with null, or one
that a find has canceled, puts off no other object.

The missed object itself **rests** for 12 hours at that site, as a target and as a star to hop by,
unless you name it. A miss doesn't rest it while it looks at least 1.00 brighter than the miss kept,
as it may once twilight is over, and rests it again if it dims. A miss with null rests it throughout.
With several misses, it rests while any one of them rests it.

**A find cancels** your misses of that object, at that site, that are older in your log. A canceled
miss rests nothing, and makes nothing likely too faint. It stays in your log, and counts again if you
delete the find. A newer miss counts as usual.

## The API

| Route | Who | What |
|-|-|-|
| `POST /join`, `POST /login` | anyone | `name`, `password`. The reply has a `token` |
| `POST /logout`, `DELETE /me` | member | Leaving deletes her setup and log, and always takes her `password`. A wrong or missing one gets 403 |
| `PUT /me/setup`, `GET /me/setup` | member | `site`, `field_of_view` (its width), `limiting_magnitude`, and `minutes_needed` (a multiple of 5 from 5 to 60, and 5 if left out) |
| `GET /me/next` | member | Her next target, and the chain of stars that ends at it. With `?object=ID`, the target is that object |
| `POST /me/log` | member | `object`, and `outcome`: `found`, `too_faint` or `clouded_over` |
| `GET /me/log`, `DELETE /me/log/:id` | member | Her log, newest first, and taking a report back |
| `GET /awards`, `GET /awards/:id` | member | Her progress, and one award's checklist |
| `GET /catalog`, `GET /sites`, `GET /sites/:id/clouds` | member | What the club shares |
| `POST /catalog` | organizer | Adds or replaces `objects`. A `kind` is `star`, `double_star`, `cluster`, `nebula` or `galaxy` |
| `PUT /sites/:id` | organizer | `name`, `latitude`, `longitude`, `skyline`, `naked_eye_magnitude` (3 if left out), and `haze` (0 to 1, and 0.3 if left out) |
| `PUT /awards/:id` | organizer | `name`, `objects`, and how many are `needed` (all if left out) |
| `DELETE /catalog/:id`, `/sites/:id`, `/awards/:id` | organizer | Removes one |

- Every angle is in degrees, even `ra`. Coordinates are J2000, and east longitude is positive.
- Azimuth runs clockwise from north. Each rooftop in a skyline hides the sky up to its `altitude`,
  between `from` and `to`, going clockwise. Those and the field of view take two decimal places.
- A wall all round runs from 0 to 360, and a mast needs some width. A site with a rooftop whose `from`
  equals its `to`, or that runs from 360 to 0, gets 400. If an older release saved one, it's still a
  mast, until the site is next saved.
- Ids are small letters, digits, `-` and `_`.
- The catalog, the sites and the log come in pages. Pass a page's `next` as `?from=`, and `limit` for
  up to 1,000 items.

NOTES.md has the order in which targets are picked, the limits and the other rules.

## What's proved, and what's tested

**Proved** of every pick that `/me/next` makes, given the catalog, her site, its clouds, her setup and
her log. The proofs take the program's altitudes, azimuths and dimmed magnitudes as right, both now
and later in the night. Working those out is only tested.

Where she's sent:
- Each stop of the chain is the catalog's object of that id. It's above the skyline, now and for the
  next 5 minutes.
- Each stop is more than 15° from the center of every current cloudy patch at her site, both now and
  in 5 minutes. It may move into one afterward.
- Each stop is within her limit, now and in 5 minutes, and shows its dimmed magnitude now.
- No stop was too faint for her at that site in the last 12 hours, unless she names it, a find
  there comes later in her log, or it now looks at least 1.00 brighter than that miss kept.
- The chain starts at a naked-eye star whose dimmed magnitude is at most `naked_eye_magnitude` + 1.
  Each stop before the target is a star, and no hop is longer than her field of view is wide.
- If she names an object, she's never offered a different one, and the chain ends at it. If she
  doesn't, the target isn't one that she has found.

How long she has:
- `minutes_left` is a multiple of 5, from 5 to 180.
- For that long, the sky stays dark and the target stays above the skyline. It's within her limit at
  every fifth minute.
- Unless it's 180, she doesn't have 5 minutes more. By then it has got light or the target has gone
  behind the skyline, or at that moment it's past her limit.

What she's offered:
- The answer is always `daylight` while it's light, which is when the Sun is less than 6° below the
  horizon. Otherwise it's `daylight` only if it gets light within 5 minutes.
- At any other time, she's offered a target whenever a chain leads to one. If she names an object,
  that's the only target, whatever her log and the awards say of it.
- No target that she could reach comes before the one that she's offered, in NOTES.md's order. So
  she's never kept on something that can wait while one that she could reach has under an hour left,
  unless that one has less time than she needs or is likely too faint. That hour is the target's own,
  and its guide stars may set sooner.
- She's only offered less than her `minutes_needed` if no target that she could reach has more.
- A miss neither rests its object nor makes any likely too faint once a find of that object, at that
  site, comes later in her log.
- When it isn't `daylight`, the answer is `nothing_in_view` just when no target is in view. An object
  is out of view only if it's behind the skyline at some moment in the next 5 minutes, is in a current
  patch or past her limit either now or in 5 minutes, or is resting after a miss and isn't named.
- A well-formed request from a signed-in member is refused just when she has no setup, her site has
  been removed, or the id that she names isn't in the catalog.

Some of those rest on three facts about the sky, which are only tested:
- An object keeps close to the direct way between two positions that are 5 minutes apart. Staying
  above the skyline is proved outright at every fifth minute, and needs this in between, where an
  object may get up to 0.02° behind it.
- If the Sun is more than 6° down at both ends of 5 minutes, it doesn't get light in between. Staying
  dark is proved outright at every fifth minute, and needs this in between.
- The search looks far enough around each star to find all that are one hop away. That no chain is
  overlooked, and so no better target, needs this.

**Proved** of the awards:
- Her progress is the number of the award's objects that her log has a find of, and it's `earned`
  just when that reaches `needed`. A checklist sorts the objects by the same log.
- A report adds one if it's her first find of an object on the list, and otherwise nothing. Seeing
  one object again and again never earns an award that needs two, and a later report never undoes
  an award. Objects are told apart by id, so one that's listed under two ids counts twice.

**Proved** of every route that saves:
- Only the organizer changes the catalog, the sites and the awards, and an award is saved only with
  objects that are in the catalog.
- A site is saved only if each of its rooftops has some width.
- Nobody changes another member's setup or log.
- A report is logged for her site, at the time that it arrives. A report of cloud leaves a patch at
  that site for 30 minutes, and no patch is edited or removed before its time is up.
- An account is only removed by its own member's request, after her password has been confirmed.

**Proved** of privacy: a member's rows are only opened for the member who is signed in. Other
members' setups and logs make no difference to her next target or her awards, or to a refusal of
those. The cloudy patches do, since they're shared.

The proofs take the store and sign-in on trust, and say nothing of a request that panics or runs out
of time. They cover what goes into a reply, and not how it's written as JSON.

**Checked by the compiler:** `/me/next` saves nothing, whether she names an object or not.

**Checked on every change:** a report keeps its object's dimmed magnitude on arrival, a report's
patch is centered on its object, an object stays in the catalog while an award lists it, an
organizer's change leaves the club with one, and the limits on what's stored hold.

**Only tested:**
- The astronomy: the positions of the stars and the Sun, and that the formulas for angles are good
  trigonometry. It's compared with a textbook's worked examples, and with separate formulas at any
  place from 2000 to 2060, to 0.02°.
- The Moon, and the `moon` in a reply. It's compared with a textbook's worked examples, with five
  eclipses, and with separate formulas at any place from 2000 to 2060, to 0.07° and 0.003 of `lit`.
- That a dimmed magnitude follows the formulas for haze, twilight and moonlight. It's compared with
  worked cases, and with separate formulas at any place, time and haze.
- That an object keeps close to the direct way between two positions, so that no mast is missed.
  Objects are watched second by second, at any site, past rooftops of any width. So is the Sun,
  around any dawn or dusk, and through polar dawns that last a minute.
- That the chain has the fewest hops, so that a named star at which one may start is the whole of it.
  Whole picks, named or not, are also compared with a plain picker that has its own astronomy, at any
  site and under rooftops, masts, clouds, haze and the Moon.
- That naming an object leaves her later answers as they were, and which status and code a refusal
  has.
- That her log is in the order that her reports arrived, even if the clock is set back.
- That a valid request is accepted, and that what's stored and read back is what was sent.
- That each route passes on the real caller, the time and the id that she names, and that `/me/next`
  hands the picker all that it has read, such as her log and her field of view.
- The limit on a member's reports of cloud, and that nobody else's reports get hers refused.
- That no other reply, such as a page of her log, gives away what someone else has reported, and
  that a patch doesn't say who reported it. How long a reply takes isn't tested for leaks.
- That data which older releases saved still opens, with nothing lost.
- That reports survive crashes, that members can act at the same time, and that leaving deletes her
  setup and log.
- Speed. With a full catalog that's spread over the sky, a full log and 2,200 patches, a pick takes
  about half a second. A crowded catalog is far slower: with 25,000 galaxies just out of reach of
  25,000 stars, it took 18 seconds. With a target among 25,000 faint stars that are just out of reach
  of 25,000 others, named or not, it got 504 after 30 seconds.
