// Which sources are merged into one record, and which have been declared different.
//
// Each group has a leader, and every other member has a link straight to it. A source that was
// never merged leads itself, and needs no row.
import server/store
import ./rejection { Declaration, Rejection }

pub const max_group_size = 1_000

data Link { leader: Text }
data LinkIndexes { leader: store.Index<Text> }

LinkIndexes is store.Indexes<Text, Link> {
  fn add_keys(edit self, _id: Text, link: Link) { @leader.add(link.leader) }
}

data Difference { reviewer: Text }

pub type Groups {
  links: store.Table<Text, Link, store.InMemory, LinkIndexes> = store.Table(),
  // Each pair is stored in both orders, so that it can be found from either side.
  differences: store.Table<(Text, Text), Difference> = store.Table(),
}

pub Groups is store.Tables

pub fn Groups.new() -> Groups {
  claim result.is_valid()

  Groups {}
}

// ## What always holds

pub spec fn Groups.leader_of(self, id: Text) -> Text { @links.row(id)?.leader else id }
pub spec fn Groups.same(self, a: Text, b: Text) -> Bool { @leader_of(a) == @leader_of(b) }
pub spec fn Groups.declared(self, a: Text, b: Text) -> Bool { @differences.row((a, b)) is not none }

pub spec fn Groups.is_valid(self) -> Bool {
  // Two sources that were declared different are never in the same group.
  (every a: Text, b: Text {
    if @declared(a, b) { not @same(a, b) and @declared(b, a) }
  })
    and every id: Text {
      if @links.row(id) is some(link) { @links.row(link.leader) is none }
    }
}

pub spec fn Groups.keeps_declarations_of(self, earlier: Groups) -> Bool {
  every a: Text, b: Text {
    if earlier.declared(a, b) { @declared(a, b) }
  }
}

// Whether any source in a's group has been declared different from any in b's.
pub spec fn Groups.clash(self, a: Text, b: Text) -> Bool {
  any x: Text, y: Text { @same(x, a) and @same(y, b) and @declared(x, y) }
}

pub spec fn Groups.is_merged(self, id: Text) -> Bool {
  any x: Text { x != id and @same(x, id) }
}

pub spec fn Groups.is_lowest(self, id: Text) -> Bool {
  every x: Text {
    if @same(x, id) { id <= x }
  }
}

pub spec fn Groups.size_of(self, id: Text) -> Int {
  1 + @links.rows_with(it => it.leader, @leader_of(id)).size()
}

pub spec fn Groups.refuses_join(self, a: Text, b: Text) -> Bool {
  not @same(a, b) and (@clash(a, b) or @size_of(a) + @size_of(b) > 1_000)
}

// ## Reading

pub fn Groups.leader(self, id: Text) -> Text {
  claim result == @leader_of(id)

  @links.get(id)?.leader else id
}

pub fn Groups.are_together(self, a: Text, b: Text) -> Bool {
  claim result == @same(a, b)

  @leader(a) == @leader(b)
}

pub fn Groups.size(self, id: Text) -> Int {
  claim result == min(@size_of(id), 1 + (1 << 50))
  claim if @is_valid() and result <= 1 {
    every x: Text { @same(x, id) == (x == id) }
  }

  1 + @links.count_by(it => it.leader, @leader(id))
}

// The sources in id's group, with its leader last.
pub fn Groups.members(self, id: Text) -> List<Text> {
  claim if @is_valid() {
    every x: Text { result.has(x) == @same(x, id) }
  }

  claim if @is_valid() {
    every j in 0..result.size {
      every i in 0..j { result[i] != result[j] }
    }
  }

  leader = @leader(id)
  @links.all_with_key(it => it.leader, leader).keys() + [leader]
}

// The lowest id in id's group, found without walking the group.
pub fn Groups.lowest(self, id: Text) -> Text {
  claim if @is_valid() { @same(result, id) and @is_lowest(result) }

  leader = @leader(id)
  first = @links.all_with_key(it => it.leader, leader).first() else return leader
  min(first.key(), leader)
}

// The leader of each group that has two or more sources.
pub fn Groups.merged_leaders(self) -> Set<Text> {
  claim if @is_valid() {
    every id: Text { result.has(id) == (@leader_of(id) == id and @is_merged(id)) }
  }

  Set.of(@links.all().values().map(link => link.leader))
}

// Returns the two sources with the one from the smaller group first, which is the cheaper to walk.
pub fn Groups.smaller_first(self, a: Text, b: Text) -> (Text, Text) {
  if @size(a) < @size(b) { (a, b) } else { (b, a) }
}

// Returns a declaration that keeps the two groups apart, if there is one.
pub fn Groups.find_difference(self, a: Text, b: Text) -> Declaration? {
  claim if @is_valid() { (result is not none) == @clash(a, b) }

  (near, far) = @smaller_first(a, b)
  members = @members(near)
  for member in members {
    if @find_difference_of_source(member, far) is some(declaration) { return declaration }
  }

  none
}

fn Groups.find_difference_of_source(self, id: Text, group: Text) -> Declaration? {
  claim if @is_valid() and result is some(found) {
    @declared(id, found.b) and @same(found.b, group)
  }

  claim if @is_valid() and result is none {
    every y: Text { not (@declared(id, y) and @same(y, group)) }
  }

  // One source may differ from a great many, so this walks whichever list is shorter.
  leader = @leader(group)
  other = try if @differences.count_under(id) > @size(group) {
    @members(group).first_where(member => @differences.has((id, member)))
  } else {
    @differences.all().under(id).keys().first_where(((_, b)) => @leader(b) == leader)?.1
  }

  difference = @differences.get((id, other)) else panic("the key was just read")
  Declaration { a: id, b: other, reviewer: difference.reviewer }
}

// ## Changing

// Merges the groups of a and b.
pub fn Groups.join(edit self, a: Text, b: Text) {
  claim if old @is_valid() { @is_valid() }
  claim identical(@differences, old @differences)

  // It's refused only for a declared difference or for size, and then nothing changes.
  claim if old @is_valid() { fails == old @refuses_join(a, b) }
  claim if fails { identical(self, old self) }

  // The two groups become one, and no other group changes.
  claim if old @is_valid() and succeeds {
    every x: Text, y: Text {
      @same(x, y)
        == ((old self).same(x, y)
          or ((old self).same(x, a) and (old self).same(y, b))
          or ((old self).same(x, b) and (old self).same(y, a)))
    }
  }

  if @are_together(a, b) { return }
  if @find_difference(a, b) is some(declaration) { fail Rejection.different(declaration) }
  if @size(a) + @size(b) > max_group_size { fail Rejection.too_many_sources(max_group_size) }

  (moving, staying) = @smaller_first(a, b)
  leader = @leader(staying)
  @link_all(@members(moving), leader)
}

fn Groups.link_all(edit self, ids: [Text], leader: Text) {
  claim identical(@differences, old @differences)
  claim every x: Text {
    @links.row(x) == if ids.has(x) { some(Link { leader }) } else { (old @links).row(x) }
  }

  for id in ids { @links.put(id, Link { leader }) }
}

// Declares that a and b are different customers. If that's been done, the first declaration stands.
pub fn Groups.declare_different(edit self, a: Text, b: Text, reviewer: Str) {
  claim if old @is_valid() { @is_valid() }
  claim identical(@links, old @links)
  claim fails == old @same(a, b)
  claim if succeeds { @declared(a, b) } else { identical(self, old self) }
  claim @keeps_declarations_of(old self)

  // It binds no other sources.
  claim every x: Text, y: Text {
    if @declared(x, y) {
      (old self).declared(x, y) or (x == a and y == b) or (x == b and y == a)
    }
  }

  if @are_together(a, b) { fail Rejection.together(a, b) }
  if @differences.has((a, b)) { return }
  @differences.put((a, b), Difference { reviewer })
  @differences.put((b, a), Difference { reviewer })
}

// Breaks up id's group.
pub fn Groups.separate(edit self, id: Text) {
  claim if old @is_valid() { @is_valid() }
  claim identical(@differences, old @differences)

  // Each of its sources is left on its own, and no other group changes.
  claim if old @is_valid() {
    every x: Text, y: Text {
      @same(x, y) == if (old self).same(x, id) { x == y } else { (old self).same(x, y) }
    }
  }

  members = @members(id)
  for done, member in members {
    invariant every x: Text {
      @links.row(x) == if members[..done].has(x) { none } else { (old @links).row(x) }
    }

    @links.remove(member)
  }
}
