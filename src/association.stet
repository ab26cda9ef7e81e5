// What the association has decided, as read from its config file.
import json { Json }
import ./names { Name, Number }

pub data Config is Json {
  treasurers: List<Name>,
  families: Map<Name, List<Name>>,  // Each family's members.
  phones: List<Number>,
}

pub type Role = treasurer | member(family: Name) | phone

pub type Association { roles: Map<Text, Role> = Map() }

pub type BadConfig = listed_twice(Text)

pub BadConfig is Shown {
  fn text(self) -> LogLine {
    match self {
      :listed_twice(name) => "{name} is listed twice"
    }
  }
}

pub fn Association.new(config: Config) -> Association {
  var association = Association {}
  for name in config.treasurers { association.enroll(name, :treasurer) }
  for number in config.phones { association.enroll(number, :phone) }
  for family, members in config.families {
    for name in members { association.enroll(name, :member(family)) }
  }

  association
}

fn Association.enroll(edit self, name: Str, role: Role) {
  if @roles.has(name) { fail BadConfig.listed_twice(name) }
  @roles[name] = role
}

pub fn Association.role_of(self, name: Str) -> Role? { @roles.get(name) }
