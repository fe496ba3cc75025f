// A club that's kept in plain lists beside the real server. It trusts `picker.pick`, which has its
// own proofs and tests, and checks all that lies between that and a member.
import server/scenarios { kill, move_clock, start, TestClient }
import ./catalog { Kind, Object }
import ./clouds { Patch }
import ./club {
  add_objects, binoculars, gemini_catalog, honolulu, open_club, report, save_award, save_setup,
  save_site, SentAward, SentSetup, SentSite, winter_catalog,
}
import ./dimming { dimmed_at }
import ./observer { Entry, Outcome, Setup }
import ./picker { Situation }
import ./site { Rooftop, Site }

pub type Person = ann | bo
pub type Sight = m42 | alnilam | m35 | tejat
pub type Place = roof | roofs  // One id begins with the other, and their clouds mustn't mix.

pub type Action =
  | report(Person, Sight, Outcome)
  | take_back_oldest(Person)
  | go_to(Person, Place)
  | ask_for(Person, Sight)
  | wait
  | crash

type Member { client: TestClient, place: Place = :roof, log: List<(Text, Entry)> = [] }

pub type PlainClub { members: List<Member>, patches: List<(Place, Patch)> = [] }

const award_objects: List<Text> = ["m42", "m35", "tejat"]

pub fn PlainClub.open() -> PlainClub {
  olga = open_club()
  expect add_objects(olga, gemini_catalog).status() == 200
  expect save_site(olga, "roofs", SentSite { ..honolulu, latitude: 40.0 }).status() == 200
  award = SentAward { name: "Winter", objects: award_objects, needed: 2 }
  expect save_award(olga, "winter", award).status() == 204
  PlainClub { members: Person.all.map(person => Member { client: club.observer(person.name) }) }
}

pub fn PlainClub.act(edit self, action: Action) {
  match action {
    :report(person, sight, outcome) => {
      edit member = @members[Int(person)]
      id = report(member.client, sight.name, outcome.name).text_at("id")
      now = Clock.now()
      for (listed, object) in all_objects() {
        if listed != sight.name { continue }
        dimmed_magnitude =
          dimmed_at(site_at(member.place), now, object.direction(), object.magnitude)
        entry = Entry {
          object: sight.name,
          outcome,
          site: member.place.name,
          at: now,
          dimmed_magnitude,
        }

        member.log.push((id, entry))
        if outcome is not :clouded_over { continue }
        center = site_at(member.place).sky(now).position_of(object.direction())
        @patches.push((member.place, Patch { center, until: now + 30m }))
      }
    }
    :take_back_oldest(person) => {
      edit member = @members[Int(person)]
      (id, _) = member.log.first() else return
      expect member.client.delete("/me/log/{id}").status() == 204
      member.log.remove(0)
    }
    :go_to(person, place) => {
      edit member = @members[Int(person)]
      expect save_setup(member.client, SentSetup { ..binoculars, site: place.name }).status() == 200
      member.place = place
    }
    // The plain club keeps no trace of this, so the server's later replies mustn't show one.
    :ask_for(person, sight) => @check_advice(@members[Int(person)], sight.name)
    :wait => move_clock(17m)
    :crash => {
      kill()
      start([])
    }
  }
}

pub fn PlainClub.check_replies(self) {
  for member in @members {
    listed = member.client.get("/me/log")
    expect listed.int_at("items.size") == member.log.size
    for at, (id, _) in member.log.reversed() { expect listed.text_at("items.{at}.id") == id }

    standings = member.client.get("/awards")
    expect standings.int_at("items.0.found") == member.finds()
    expect standings.json_at("items.0.earned") == "{member.finds() >= 2}"
    @check_advice(member, none)
  }
}

fn PlainClub.check_advice(self, member: Member, named: Text?) {
  advice = member.client.get(named.map(id => "/me/next?object={id}") else "/me/next")
  situation = Situation {
    now: Clock.now(),
    catalog: all_objects(),
    site: site_at(member.place),
    patches: @patches.filter(((place, _)) => place == member.place).map(((_, patch)) => patch),
    setup: Setup { site: member.place.name, field_of_view: 6, limiting_magnitude: 9.0 },
    log: member.log.map(((_, entry)) => entry),
    for_awards: if member.finds() < 2 { Set.of(award_objects) } else { Set() },
    named,
  }

  offer = picker.pick(situation) catch reason {
    expect advice.text_at("reason") == reason.name
    return
  }

  expect advice.text_at("target") == offer.target().id
  expect advice.int_at("chain.size") == offer.chain.size
}

// Her progress toward the award.
fn Member.finds(self) -> Int {
  award_objects.count(
    id => @log.any(((_, entry)) => entry.object == id and entry.outcome is :found)
  )
}

fn site_at(place: Place) -> Site {
  Site {
    name: "School roof",
    latitude: if place is :roof { 21.3 } else { 40.0 },
    longitude: -157.86,
    naked_eye_magnitude: 3.0,
    skyline: [Rooftop { from: 240, to: 300, altitude: 15 }],
  }
}

fn all_objects() -> List<(Text, Object)> {
  (winter_catalog + gemini_catalog).map(sent => {
    kind = Kind.from_name(sent.kind) else panic("the server accepted it")
    (
      sent.id,
      Object { name: "Something", kind, ra: sent.ra, dec: sent.dec, magnitude: sent.magnitude },
    )
  })
}
