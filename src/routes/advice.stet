// How a pick is shown in the reply to /me/next.
import json { Json }
import /src/catalog { Kind }
import /src/dimming { Dimmed }
import /src/picker { NoTarget, Situation }
import /src/sky { Azimuth, Degrees, Moon, Position }
import /src/star_hop { Visible }

// `hop` is the distance from the stop before, which the first doesn't have.
pub data Stop is Json {
  id: Text,
  name: Text,
  kind: Kind,
  magnitude: F64,
  dimmed_magnitude: Dimmed,
  altitude: Degrees,
  azimuth: Azimuth,
  hop: Degrees?,
}

type Fraction = Decimal(2)
pub data MoonView is Json { altitude: Degrees, azimuth: Azimuth, lit: Fraction }

pub data Advice {
  target: Text? = none,
  minutes_left: Int? = none,
  chain: List<Stop> = [],
  reason: NoTarget? = none,  // why there's no target
  moon: MoonView,
}

pub Advice is Json { writes_null = true }

// Makes the pick, and shows it with the Moon.
pub fn Advice.new(situation: Situation) -> Advice {
  claim if picker.pick(situation) returns offer {
    result.target == offer.target().id
      and result.minutes_left == offer.minutes_left
      and result.reason is none
      and result.chain.size == offer.chain.size
      and every at in 0..offer.chain.size { result.chain[at].shows(offer.chain, at) }
  }

  claim if picker.pick(situation) fails reason {
    result.reason == reason
      and result.target is none
      and result.minutes_left is none
      and result.chain.is_empty()
  }

  moon = moon_view(situation.site.sky(situation.now).moon())
  offer = picker.pick(situation) catch reason { return Advice { reason, moon } }
  Advice {
    target: offer.target().id,
    minutes_left: offer.minutes_left,
    chain: List.filled_by(offer.chain.size, at => stop(offer.chain, at)),
    moon,
  }
}

fn moon_view(moon: Moon) -> MoonView {
  MoonView {
    altitude: moon.position.altitude,
    azimuth: moon.position.azimuth,
    lit: Fraction.from_float(moon.lit, :half_up) else panic("it's from 0 to 1"),
  }
}

fn stop(chain: [Visible], at: Size) -> Stop {
  Visible { id, object, position, dimmed_magnitude, .. } = chain[at]
  Stop {
    id,
    name: object.name,
    kind: object.kind,
    magnitude: object.magnitude,
    dimmed_magnitude,
    altitude: position.altitude,
    azimuth: position.azimuth,
    hop: if at > 0 { star_hop.hop_length(chain[at - 1], chain[at]) } else { none },
  }
}

spec fn Stop.shows(self, chain: [Visible], at: Size) -> Bool {
  at < chain.size
    and @id == chain[at].id
    and @name == chain[at].object.name
    and @kind == chain[at].object.kind
    and @magnitude == chain[at].object.magnitude
    and @dimmed_magnitude == chain[at].dimmed_magnitude
    and @position() == chain[at].position
    and if at == 0 { @hop is none } else { @hop == star_hop.hop_length(chain[at - 1], chain[at]) }
}

pub spec fn Stop.position(self) -> Position { Position { altitude: @altitude, azimuth: @azimuth } }
