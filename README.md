# Next Object Before It Sets

An observing guide for an astronomy club, as an HTTP service. The organizer supplies a catalog, the
sites with their skylines, and the awards. A member asks for her next target, follows a chain of
stars to it, and reports how it went. Her reports make a log that counts toward the awards.

## Running it

    stet build
    ORGANIZER_NAME=olga ORGANIZER_PASSWORD='a long password' tmp/main

It listens on `HOST` and `PORT` (127.0.0.1:8080), and keeps its data in `DATA` (data/). The two
settings above create the organizer's account the first time.

The organizer sets up the club:

    token() { sed 's/.*"token":"\([^"]*\)".*/Authorization: Bearer \1/'; }
    olga=$(curl -s 127.0.0.1:8080/login --json '{"name":"olga","password":"a long password"}' | token)
    curl 127.0.0.1:8080/catalog -H "$olga" --json '{"objects":[
      {"id":"mirach","name":"Mirach","kind":"star","ra":17.433,"dec":35.6206,"magnitude":2.05},
      {"id":"mu-and","name":"Mu Andromedae","kind":"star","ra":14.1884,"dec":38.4993,"magnitude":3.87},
      {"id":"m31","name":"Andromeda Galaxy","kind":"galaxy","ra":10.6847,"dec":41.2691,"magnitude":3.4}]}'
    curl -X PUT 127.0.0.1:8080/sites/roof -H "$olga" --json '{"name":"Library roof",
      "latitude":41.88,"longitude":-87.63,"skyline":[{"from":280,"to":330,"altitude":15}]}'
    curl -X PUT 127.0.0.1:8080/awards/first -H "$olga" --json '{"name":"First galaxy","objects":["m31"]}'

A member goes observing:

    ann=$(curl -s 127.0.0.1:8080/join --json '{"name":"ann","password":"another password"}' | token)
    curl -X PUT 127.0.0.1:8080/me/setup -H "$ann" --json '{"site":"roof","field_of_view":5,"limiting_magnitude":9}'
    curl 127.0.0.1:8080/me/next -H "$ann"
    curl 127.0.0.1:8080/me/log -H "$ann" --json '{"object":"m31","outcome":"found"}'
    curl 127.0.0.1:8080/awards -H "$ann"

`/me/next` goes by the real clock. Around midnight in Chicago in early January, it answers like this:

    {"target":"m31","minutes_left":25,"chain":[
      {"id":"mirach","name":"Mirach","kind":"star","magnitude":2.05,"altitude":19.57,"azimuth":300.95},
      {"id":"mu-and","name":"Mu Andromedae","kind":"star","magnitude":3.87,"altitude":19.34,"azimuth":305.05,"hop":3.88},
      {"id":"m31","name":"Andromeda Galaxy","kind":"galaxy","magnitude":3.4,"altitude":19.00,"azimuth":309.12,"hop":3.86}],
     "reason":null}

When there's no target, `target` is null, and `reason` is `daylight`, `nothing_in_view` or
`no_star_chain`.

## The API

| Route | Who | What |
|-|-|-|
| `POST /join`, `POST /login` | anyone | `name`, `password`. The reply has a `token` |
| `POST /logout`, `DELETE /me` | member | Leaving deletes her setup and log, and takes her `password` |
| `PUT /me/setup`, `GET /me/setup` | member | `site`, `field_of_view` (its width), `limiting_magnitude` |
| `GET /me/next` | member | Her next target, and the chain of stars that ends at it |
| `POST /me/log` | member | `object`, and `outcome`: `found`, `too_faint` or `clouded_over` |
| `GET /me/log`, `DELETE /me/log/:id` | member | Her log, newest first, and taking a report back |
| `GET /awards`, `GET /awards/:id` | member | Her progress, and one award's checklist |
| `GET /catalog`, `GET /sites`, `GET /sites/:id/clouds` | member | What the club shares |
| `POST /catalog` | organizer | Adds or replaces `objects`. A `kind` is `star`, `double_star`, `cluster`, `nebula` or `galaxy` |
| `PUT /sites/:id` | organizer | `name`, `latitude`, `longitude`, `skyline`, and `naked_eye_magnitude` (3 if left out) |
| `PUT /awards/:id` | organizer | `name`, `objects`, and how many are `needed` (all if left out) |
| `DELETE /catalog/:id`, `/sites/:id`, `/awards/:id` | organizer | Removes one |

- Every angle is in degrees, even `ra`. Coordinates are J2000, and east longitude is positive.
- Azimuth runs clockwise from north. Each rooftop in a skyline hides the sky up to its `altitude`,
  between `from` and `to`, going clockwise. Those and the field of view take two decimal places.
- Ids are small letters, digits, `-` and `_`.
- The catalog, the sites and the log come in pages. Pass a page's `next` as `?from=`, and `limit` for
  up to 1,000 items.

NOTES.md has the order in which targets are picked, the limits and the open questions.

## What's proved, and what's tested

**Proved** of every pick, given the positions and angles that the program works out:
- The target and each star on the way are above the horizon and every rooftop, and outside every
  cloudy patch that's still current.
- The chain starts at a naked-eye star, and no hop is longer than her field of view is wide.
- The Sun is at least 6° below the horizon.
- The target isn't one that she has found. Nothing in the chain is fainter than her limit, or was too
  faint for her at that site in the last 12 hours.

**Also proved:**
- A report adds one to her progress if it's her first find of an object on the award's list, and
  otherwise adds nothing.
- No route changes another member's setup or log, or edits or removes a cloudy patch before its time
  is up. A member's rows are only opened for the member who is signed in.

**Checked on every change:** only the organizer changes the catalog, the sites and the awards, an
object that an award lists stays in the catalog, and the limits hold.

**Only tested:**
- The astronomy: positions, the Sun, the angle between two stars and the 15° reach of a patch. It's
  compared with a textbook's worked examples and with separate formulas, to about 0.02°.
- That a target is offered whenever one can be reached, that the chain has the fewest hops, and the
  order of targets.
- That the routes pass the right site, clouds and log to the pick and the awards, and send back what
  those return.
- That reports survive crashes, and that members can act at the same time.
- Speed. With every limit reached, a pick takes about a quarter of a second.
