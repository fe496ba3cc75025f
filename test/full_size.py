#!/usr/bin/env python3
"""Fills the built server to each of its limits, and checks its offers by separate formulas."""
import http.client
import json
import os
import random
import subprocess
import time
from concurrent.futures import ThreadPoolExecutor
from math import acos, asin, atan2, cos, degrees, radians, sin, tan

LATITUDE = 20
rng = random.Random(1)


def start():
    organizer = {"ORGANIZER_NAME": "olga", "ORGANIZER_PASSWORD": "a long password"}
    with open("server.log", "a") as log:
        server = subprocess.Popen(
            [os.environ["PROGRAM"]], env=os.environ | organizer, stdout=subprocess.PIPE, stderr=log
        )
    assert server.stdout.readline(), "the server didn't start"
    return server


def call(token, method, path, body=None, status=200):
    connection = http.client.HTTPConnection("127.0.0.1", int(os.environ["PORT"]), timeout=60)
    headers = {"content-type": "application/json"}
    if token:
        headers["authorization"] = f"Bearer {token}"
    connection.request(method, path, body and json.dumps(body), headers)
    response = connection.getresponse()
    text = response.read()
    connection.close()
    assert response.status == status, (method, path, response.status, text[:300])
    return json.loads(text) if text else None


def timed(label, *request, **options):
    began = time.monotonic()
    reply = call(*request, **options)
    print(f"{label}: {time.monotonic() - began:.2f} s")
    return reply


def sign_in(path, name):
    return call(None, "POST", path, {"name": name, "password": "a long password"})["token"]


def position(entry, longitude, when):
    """Azimuth and altitude, by the yearly rates of precession and the hour angle."""
    days = (when - 946_728_000) / 86_400
    ra, dec = radians(entry["ra"]), radians(entry["dec"])
    year = radians(1 / 3600) * days / 365.25 / 100
    for _ in range(100):
        ra, dec = ra + year * (46.124 + 20.043 * sin(ra) * tan(dec)), dec + year * 20.043 * cos(ra)
    hour, latitude = radians(280.4606 + 360.98564737 * days + longitude) - ra, radians(LATITUDE)
    azimuth = atan2(sin(hour), cos(hour) * sin(latitude) - tan(dec) * cos(latitude))
    altitude = asin(sin(latitude) * sin(dec) + cos(latitude) * cos(dec) * cos(hour))
    return 180 + degrees(azimuth), degrees(altitude)


def distance(a, b):
    (x1, y1), (x2, y2) = map(radians, a), map(radians, b)
    return degrees(acos(min(1, sin(y1) * sin(y2) + cos(y1) * cos(y2) * cos(x1 - x2))))


def random_object(number):
    is_star = number % 2 == 0
    return {
        "id": f"{number:040}",
        "name": "n" * 200,
        "kind": "star" if is_star else "galaxy",
        "ra": rng.uniform(0, 360),
        "dec": degrees(asin(rng.uniform(-1, 1))),
        "magnitude": 2 if number % 400 == 0 else rng.uniform(4, 9),
    }


def check_dimming(stop, moon):
    """There's no twilight at midnight. The reply's lit is rounded, which can make 0.03."""
    expected = stop["magnitude"] + 0.3 * (1 / sin(radians(stop["altitude"])) - 1)
    if moon["altitude"] > 0:
        apart = distance((stop["azimuth"], stop["altitude"]), (moon["azimuth"], moon["altitude"]))
        expected += moon["lit"] ** 2 * (1 + max(30 - apart, 0) / 15)
    assert abs(stop["dimmed_magnitude"] - expected) < 0.04, (stop, moon, expected)


def check_offer(member, field, catalog, site, named=None, needed=5):
    setup = {"site": "roof", "field_of_view": field, "limiting_magnitude": 12}
    setup["minutes_needed"] = needed
    call(member, "PUT", "/me/setup", setup)
    patches = call(member, "GET", "/sites/roof/clouds")["patches"]
    asked = time.time()
    label, query = ("named", f"?object={named}") if named else ("next", "")
    advice = timed(f"{label}, in a field of {field}°", member, "GET", f"/me/next{query}")
    assert not named or advice["target"] == named or advice["reason"] == "no_star_chain", advice
    chain = advice["chain"]
    assert named or not chain or advice["minutes_left"] >= needed, advice
    drift = (time.time() - asked) / 240
    for stop in chain:
        place = stop["azimuth"], stop["altitude"]
        expected = position(catalog[stop["id"]], site["longitude"], asked)
        assert distance(place, expected) < 0.02 + drift, (stop, expected)
        assert stop["altitude"] > site["skyline"][int(stop["azimuth"])]["altitude"], stop
        centers = [(patch["azimuth"], patch["altitude"]) for patch in patches]
        assert all(distance(place, center) > 15 for center in centers), stop
        soon = position(catalog[stop["id"]], site["longitude"], asked + 300)
        assert all(distance(soon, center) > 15 - 0.02 - drift for center in centers), stop
        check_dimming(stop, advice["moon"])
        assert stop["dimmed_magnitude"] <= setup["limiting_magnitude"], stop
    places = [(catalog[stop["id"]]["ra"], catalog[stop["id"]]["dec"]) for stop in chain]
    assert all(distance(a, b) <= field for a, b in zip(places, places[1:])), chain
    return chain


def highest_clear(ids, member, catalog, site):
    """Of those that no Moon could wash out, the highest that's well away from the one cloud."""
    ids = [id for id in ids if catalog[id]["magnitude"] < 8]
    patch = call(member, "GET", "/sites/roof/clouds")["patches"][0]
    cloud = patch["azimuth"], patch["altitude"]
    places = {id: position(catalog[id], site["longitude"], time.time()) for id in ids}
    return max((id for id in ids if distance(places[id], cloud) > 30), key=lambda id: places[id][1])


def report_many(member, objects, outcome):
    def report(id):
        call(member, "POST", "/me/log", {"object": id, "outcome": outcome}, 201)

    with ThreadPoolExecutor(16) as pool:
        list(pool.map(report, objects))


def fill_club(olga):
    objects = [random_object(number) for number in range(50_000)]
    for at in range(0, 50_000, 5_000):
        call(olga, "POST", "/catalog", {"objects": objects[at : at + 5_000]})
    call(olga, "POST", "/catalog", {"objects": [random_object(50_000)]}, 409)

    # The site is wherever it's midnight now.
    site = {
        "name": "Roof",
        "latitude": LATITUDE,
        "longitude": (180 - time.time() % 86_400 / 240) % 360 - 180,
        "skyline": [{"from": at, "to": at + 1, "altitude": rng.randrange(30)} for at in range(360)],
    }
    call(olga, "PUT", "/sites/roof", site)

    catalog = {entry["id"]: entry for entry in objects}
    galaxies = list(catalog)[1::2]
    for number in range(100):
        award = {"name": "Deep sky", "objects": rng.sample(galaxies, 5_000)}
        call(olga, "PUT", f"/awards/{number}", award, 204)
    return catalog, site


def main():
    server = start()
    try:
        olga, ann = sign_in("/login", "olga"), sign_in("/join", "ann")
        catalog, site = fill_club(olga)
        ids = list(catalog)
        assert check_offer(ann, 5, catalog, site)

        setup = call(ann, "GET", "/me/setup")
        for member in [sign_in("/join", f"member{number}") for number in range(10)] + [ann]:
            call(member, "PUT", "/me/setup", setup)
            report_many(member, [ids[1]] * 200, "clouded_over")
            call(member, "POST", "/me/log", {"object": ids[1], "outcome": "clouded_over"}, 429)
        report_many(ann, ids[:9_900] + ids[:4_900], "found")
        report_many(ann, ids[40_001::2], "too_faint")
        call(ann, "POST", "/me/log", {"object": ids[1], "outcome": "found"}, 409)

        server.kill()
        server.wait()
        server = start()
        for field in [1, 2, 5, 180]:
            assert check_offer(ann, field, catalog, site)
        check_offer(ann, 0.01, catalog, site)
        for needed in [20, 60]:
            assert check_offer(ann, 5, catalog, site, needed=needed)

        # She names a galaxy that she has found, one that's resting, and a plain star.
        for among in [ids[1:1_000:2], ids[40_001:41_000:2], ids[20_002:20_400:2]]:
            named = highest_clear(among, ann, catalog, site)
            for field in [5, 180]:
                assert check_offer(ann, field, catalog, site, named)[-1]["id"] == named
            check_offer(ann, 1, catalog, site, named)
            assert not check_offer(ann, 0.01, catalog, site, named)

        with ThreadPoolExecutor(16) as pool:
            list(pool.map(lambda _: call(ann, "GET", "/me/next"), range(16)))

        # Nearly everything now goes behind a mast within minutes.
        masts = [{"from": at, "to": round(at + 0.01, 2), "altitude": 90} for at in range(360)]
        call(olga, "PUT", "/sites/roof", site | {"skyline": masts})
        call(ann, "PUT", "/me/setup", setup | {"field_of_view": 180})
        advice = timed("next, among masts", ann, "GET", "/me/next")
        assert advice["minutes_left"] == 5, advice

        assert len(timed("awards", ann, "GET", "/awards")["items"]) == 100
        checklist = timed("one award", ann, "GET", "/awards/0")
        listed = set(checklist["found"] + checklist["not_found"])
        assert checklist["award"]["found"] == len(listed & set(ids[:9_900]))
        for path in ["/catalog", "/me/log"]:
            assert timed(path, ann, "GET", f"{path}?limit=1000")["next"]
        timed("removing an object", olga, "DELETE", f"/catalog/{ids[0]}", status=204)
        timed("leaving", ann, "DELETE", "/me", {"password": "a long password"}, status=204)
    finally:
        server.kill()
        server.wait()


main()
