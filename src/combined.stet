// Builds one record from several sources. It's worked out whenever it's asked for and never stored,
// so a merge has nothing to overwrite.
import json { Json }
import ./placeholders { is_placeholder }
import ./sources { Field, Source, SourceId, SystemName, Trust, Value }

// A source of a combined record, with the trust that its system has now.
pub data Member { source: Source, trust: Trust }

// A field's value, and where it came from.
pub data Cited { value: Value, source: SourceId, system: SystemName }

pub data Combined {
  sources: List<SourceId>,
  name: Cited?,
  address: Cited?,
  phone: Cited?,
  email: Cited?,
}

pub Combined is Json

pub fn combine(members: [Member]) -> Combined {
  claim result.sources == members.map(member => member.source.id)
  claim is_best(result.name, members, :name)
  claim is_best(result.address, members, :address)
  claim is_best(result.phone, members, :phone)
  claim is_best(result.email, members, :email)

  Combined {
    sources: members.map(member => member.source.id),
    name: choose(members, :name),
    address: choose(members, :address),
    phone: choose(members, :phone),
    email: choose(members, :email),
  }
}

// A field is only missing if no source has it. Otherwise the source that it names has that very
// value, and no other source beats that one.
pub spec fn is_best(choice: Cited?, members: [Member], field: Field) -> Bool {
  cited = choice else return every member in members { member.source.value_of(field) is none }
  any winner in members {
    winner.source.id == cited.source
      and winner.source.system == cited.system
      and winner.source.value_of(field) == cited.value
      and every other in members { not beats(other, winner, field) }
  }
}

spec fn beats(a: Member, b: Member, field: Field) -> Bool {
  a_value = a.source.value_of(field) else return false
  b_value = b.source.value_of(field) else return true
  if is_real(a_value, field) != is_real(b_value, field) { return is_real(a_value, field) }
  if a.trust != b.trust { return a.trust > b.trust }
  if a.source.updated != b.source.updated { return a.source.updated > b.source.updated }
  a.source.id < b.source.id
}

spec fn is_real(value: Value?, field: Field) -> Bool {
  value is some(text) and not is_placeholder(text, field)
}

// A placeholder comes last instead of being dropped, so that a source on its own is shown whole.
// The id settles a tie, so that the order of the merges doesn't matter.
fn choose(members: [Member], field: Field) -> Cited? {
  claim is_best(result, members, field)

  winner = try members.min_by(
    member => (
      emptiness(member.source.value_of(field), field),
      -member.trust,
      -member.source.updated.day_number(),
      member.source.id[..],
    )
  )
  Cited {
    value: try winner.source.value_of(field),
    source: winner.source.id,
    system: winner.source.system,
  }
}

fn emptiness(value: Value?, field: Field) -> Int {
  if is_placeholder(value else return 2, field) { 1 } else { 0 }
}

// Whatever a merge chooses, it doesn't lose a way to name or reach the customer.
pub proof fn real_value_is_never_hidden(members: [Member], member: Member) {
  require members.has(member)

  spec record = combine(members)
  claim if is_real(member.source.name, :name) { is_real(record.name?.value, :name) }
  claim if is_real(member.source.address, :address) { is_real(record.address?.value, :address) }
  claim if is_real(member.source.phone, :phone) { is_real(record.phone?.value, :phone) }
  claim if is_real(member.source.email, :email) { is_real(record.email?.value, :email) }
}

// Once it's on its own again, a source is shown with each of its values and no others.
pub proof fn lone_source_is_shown_whole(member: Member) {
  claim combine([member]).name?.value == member.source.name
  claim combine([member]).address?.value == member.source.address
  claim combine([member]).phone?.value == member.source.phone
  claim combine([member]).email?.value == member.source.email
}
