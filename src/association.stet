// What the association has decided, as read from its config file.
import json { Json }
import tzdata
import zone { Zone }
import ./calls { Terms }
import ./exchange { Policy }
import ./names { Name, Number }
import ./pricing { Price }
import ./tariffs { Tariff }
import ./waitlist { Patience }

type Seconds = Int where 1 <= it <= 3_600

pub data Config is Json {
  time_zone: Text,  // The IANA name of the zone that the tariffs' times are in.
  treasurers: List<Name>,
  families: Map<Name, List<Name>>,  // Each family's members.
  phones: List<Number>,
  tariffs: List<Tariff>,
  warning_seconds: Seconds = 30,
  slice_seconds: Seconds = 10,
  ring_seconds: Seconds = 45,
  turn_seconds: Seconds = 20,
  away_seconds: Seconds = 120,
}

pub type Role = treasurer | member(family: Name) | phone

pub type Association {
  pub readonly zone: Zone,
  pub readonly families: List<Name>,
  pub readonly policy: Policy,
  pub readonly patience: Patience,
  roles: Map<Text, Role> = Map(),
  tariff_of_phone: Map<Number, Tariff> = Map(),
}

pub type BadConfig = listed_twice(Text) | priced_twice(Number) | no_tariff(Number) | no_such_zone

pub BadConfig is Shown {
  fn text(self) -> LogLine {
    match self {
      :listed_twice(name) => "{name} is listed twice"
      :priced_twice(prefix) => "two tariffs have the prefix {prefix}"
      :no_tariff(number) => "no tariff covers {number}"
      :no_such_zone => "time_zone isn't the name of a time zone"
    }
  }
}

pub fn Association.new(config: Config) -> Association {
  claim if succeeds {
    result.policy.terms.warning == config.warning_seconds * 1_000
  }

  local_zone = tzdata.load(config.time_zone) else fail BadConfig.no_such_zone
  policy = Policy {
    terms: Terms { warning: config.warning_seconds * 1_000, slice: config.slice_seconds * 1_000 },
    ring_time: config.ring_seconds * 1_000,
    treasurers: config.treasurers,
  }

  patience = Patience { turn: config.turn_seconds * 1_000, away: config.away_seconds * 1_000 }
  var association = Association {
    zone: local_zone,
    families: config.families.keys(),
    policy,
    patience,
  }

  for name in config.treasurers { association.enroll(name, :treasurer) }
  for family, members in config.families {
    for name in members { association.enroll(name, :member(family)) }
  }

  var prefixes = Set<Number>()
  for tariff in config.tariffs {
    if not prefixes.add(tariff.prefix) { fail BadConfig.priced_twice(tariff.prefix) }
  }

  for number in config.phones {
    association.enroll(number, :phone)
    tariff = tariffs.tariff_for(config.tariffs, number) else fail BadConfig.no_tariff(number)
    association.tariff_of_phone[number] = tariff
  }

  association
}

fn Association.enroll(edit self, name: Str, role: Role) {
  if @roles.has(name) { fail BadConfig.listed_twice(name) }
  @roles[name] = role
}

pub fn Association.role_of(self, name: Str) -> Role? { @roles.get(name) }

pub fn Association.families_seen_by(self, role: Role) -> List<Name> {
  match role {
    :treasurer => @families
    :member(family) => [family]
    :phone => []
  }
}

pub fn Association.has_phone(self, number: Number) -> Bool { @tariff_of_phone.has(number) }

// Returns none if the village has no such phone.
pub fn Association.price_of(self, number: Number, now: Moment) -> Price? {
  (try @tariff_of_phone.get(number)).price_at(@zone.to_local(now).time)
}
