// A small taxonomy for tests. It's written out, so that a model needs none of the real code.
import ./community { Community }

// The first five are groups, and `unknown` is a specimen that nobody has identified.
pub type Kind =
  | arthropoda
  | trilobita
  | olenoides
  | priapulida
  | porifera
  | olenoides_serratus
  | elrathina
  | marrella
  | ottoia
  | unknown

pub fn Kind.parent(self) -> Kind? {
  match self {
    :trilobita | :marrella => :arthropoda
    :olenoides | :elrathina => :trilobita
    :olenoides_serratus => :olenoides
    :ottoia => :priapulida
    :arthropoda | :priapulida | :porifera | :unknown => none
  }
}

pub fn Kind.is_member_of(self, group: Kind) -> Bool {
  parent = @parent() else return false
  parent == group or parent.is_member_of(group)
}

fn Kind.lineage(self) -> List<Int> {
  if self == :unknown { return [] }
  parent = @parent() else return [Int(self)]
  parent.lineage() + [Int(self)]
}

pub fn community_of(specimens: [Kind]) -> Community {
  community_of_counts(specimens.map(kind => (kind, 1)))
}

pub fn community_of_counts(counts: [(Kind, Int)]) -> Community {
  var community = Community()
  for (kind, count) in counts { community.add(kind.lineage(), count) }
  community
}

// The spec's own rule: a name adds a species only if no member of its group is present.
pub fn plain_species(specimens: [Kind]) -> Int {
  Kind.all.count(
    kind => kind != :unknown
      and specimens.has(kind)
      and not specimens.any(other => other.is_member_of(kind))
  )
}
