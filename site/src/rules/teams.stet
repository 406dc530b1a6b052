import json { Json }

pub table Team | label: Str {
  red          | "Reds"
  blue         | "Blues"
}

pub fn Team.other(self) -> Team {
  if self == :red { :blue } else { :red }
}

// No initial here looks the same in a mirror, so a shirt shows how its copy has been flipped.
pub table Child | label: Str | team: Team {
  fern          | "Fern"     | :red
  gus           | "Gus"      | :red
  jo            | "Jo"       | :red
  lina          | "Lina"     | :blue
  pip           | "Pip"      | :blue
  ravi          | "Ravi"     | :blue
}

pub Child is Json

pub fn Team.children(self) -> List<Child> { Child.all.filter(child => child.team == self) }
