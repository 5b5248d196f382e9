// Which entries are one person, given everything that the other entries say. "Tim" with no number
// and "Timothy" with one have nothing in common, until someone lists "Tim" with that number.
part of person

// They match each other, or they match entries that have one number.
pub spec fn are_one_person(everyone: [Person], a: Person, b: Person) -> Bool {
  is_same_person(a, b) or any first in everyone {
    first.ssn is not none
      and is_same_person(a, first)
      and any second in everyone { second.ssn == first.ssn and is_same_person(second, b) }
  }
}

// It has no number, and its namesakes have two, so it could be either of those people.
pub spec fn could_be_two(everyone: [Person], entry: Person) -> Bool {
  any a in everyone {
    a.ssn is not none and is_same_person(entry, a) and any b in everyone {
      b.ssn is not none and b.ssn != a.ssn and is_same_person(entry, b)
    }
  }
}

// An entry, the numbers that it may have, and every entry that has one of those.
pub type Identity { entry: Person, numbers: Set<Text?>, aliases: List<Person> }

pub fn Identity.new(entry: Person, everyone: [Person]) -> Identity {
  claim every other: Person {
    result.includes(other) == are_one_person(everyone, entry, other)
  }

  numbered = everyone.filter(other => other.ssn is not none and is_same(entry, other))
  numbers = Set.of(numbered.map(other => other.ssn))
  aliases = everyone.filter(other => other.ssn is not none and numbers.has(other.ssn))
  prove every number: Text? {
    numbers.has(number) == any first in everyone {
      first.ssn is not none and first.ssn == number and is_same_person(entry, first)
    }
  }

  Identity { entry, numbers, aliases }
}

pub fn Identity.includes(self, other: Person) -> Bool {
  if is_same(@entry, other) { return true }
  if other.ssn is not none { return @numbers.has(other.ssn) }
  @aliases.any(alias => are_namesakes(alias, other))
}

pub fn is_unclear(entry: Person, everyone: [Person]) -> Bool {
  claim result == could_be_two(everyone, entry)

  if entry.ssn is not none { return false }
  numbered = everyone.filter(other => other.ssn is not none and are_namesakes(entry, other))
  first = numbered.first() else return false
  numbered.any(other => other.ssn != first.ssn)
}

// However long a chain of matching entries is, its ends are one person, unless two numbers along it
// differ.
pub proof fn a_chain_is_one_person(everyone: [Person], chain: [Person]) {
  require not chain.is_empty(), every entry in chain { everyone.has(entry) }
  require every at in 1..chain.size { is_same_person(chain[at - 1], chain[at]) }
  require every a in chain {
    every b in chain { a.ssn is none or b.ssn is none or a.ssn == b.ssn }
  }

  claim are_one_person(everyone, chain[0], chain[chain.size - 1])

  if chain.size > 1 { a_chain_is_one_person(everyone, chain[..chain.size - 1]) }
}

// Nothing that anyone else lists can make two people with different numbers count as one.
pub proof fn two_numbers_are_two_people(everyone: [Person], a: Person, b: Person) {
  require a.ssn is not none, b.ssn is not none, a.ssn != b.ssn

  claim not are_one_person(everyone, a, b)
}

// No other kind of entry can stand for two people whose numbers differ.
pub proof fn a_clear_entry_is_one_person(everyone: [Person], entry: Person, a: Person, b: Person) {
  require not could_be_two(everyone, entry), everyone.has(a), everyone.has(b)
  require are_one_person(everyone, a, entry), are_one_person(everyone, b, entry)

  claim a.ssn is none or b.ssn is none or a.ssn == b.ssn
}

// Entries that match nobody in a group are other people, and tie none of the group together. That's
// why a change can leave out the forms that aren't linked to it.
pub proof fn strangers_make_no_difference(
  group: [Person],
  strangers: [Person],
  a: Person,
  b: Person,
) {
  require group.has(a)
  require every entry in group {
    every stranger in strangers { not is_same_person(entry, stranger) }
  }

  claim if strangers.has(b) { not are_one_person(group + strangers, a, b) }
  claim are_one_person(group + strangers, a, b) == are_one_person(group, a, b)
  claim could_be_two(group + strangers, a) == could_be_two(group, a)
}
