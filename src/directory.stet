// Finds the records of one kind by their names.
import ./problem { Kind, Problem }

pub type Directory { kind: Kind, pub readonly names: List<Text>, positions: Map<Text, Size> }
  claim every name, at in @positions { at < @names.size and @names[at] == name }
  claim every at, name in @names { @positions.get(name) == at }

// Fails if a name is there twice.
pub fn Directory.new(kind: Kind, take names: List<Text>) -> Directory {
  claim if succeeds { result.names == names }

  var positions = Map<Text, Size>()
  for at, name in names {
    if positions.has(name) { fail Problem.listed_twice(kind, name) }
    positions[name] = at
  }

  Directory { kind, names, positions }
}

// Returns the position of a name, which the record `named_by` refers to.
pub fn Directory.find(self, name: Str, named_by: Str) -> Size {
  claim if succeeds { result < @names.size and @names[result] == name }

  @positions.get(name) else fail Problem.unknown(@kind, name, named_by)
}
