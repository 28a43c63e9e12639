// When each source was imported, and when its record and its system's trust last changed. Time is
// counted in marks, and each change takes the next one.
import server/store

data Import { ids: List<Text> }
data Change { mark: Int }
data ChangeIndexes { mark: store.Index<Int> }

ChangeIndexes is store.Indexes<Text, Change> {
  fn add_keys(edit self, _id: Text, change: Change) { @mark.add(change.mark) }
}

// The mark of data in which nothing has been noted. 0 is taken, since it asks for the whole list.
// older_folders.stet says why such data needn't be empty.
pub const first_mark = 1

pub type Changes {
  pub readonly mark: Int = first_mark,
  // A batch is one row, under its mark. A row for each source would slow imports and restarts.
  imports: store.Table<Int, Import> = store.Table(),
  // These keep just the latest change of each source or system, so they can't outgrow the list.
  records: store.Table<Text, Change, store.InMemory, ChangeIndexes> = store.Table(),
  trusts: store.Table<Text, Change, store.InMemory, ChangeIndexes> = store.Table(),
}

pub Changes is store.Tables

pub fn Changes.new() -> Changes { Changes {} }

// ## What it remembers

pub spec fn Changes.imported_since(self, mark: Int, id: Text) -> Bool {
  any at: Int {
    at > mark and @imports.row(at) is some(batch) and batch.ids.has(id)
  }
}

pub spec fn Changes.decided_since(self, mark: Int, id: Text) -> Bool {
  @records.row(id) is some(change) and change.mark > mark
}

pub spec fn Changes.trusted_since(self, mark: Int, system: Text) -> Bool {
  @trusts.row(system) is some(change) and change.mark > mark
}

// The mark hasn't gone down, and no earlier one has lost any of its changes.
pub spec fn Changes.remembers(self, earlier: Changes) -> Bool {
  @mark >= earlier.mark and every mark: Int, key: Text {
    if mark <= earlier.mark {
      (not earlier.imported_since(mark, key) or @imported_since(mark, key))
        and (not earlier.decided_since(mark, key) or @decided_since(mark, key))
        and (not earlier.trusted_since(mark, key) or @trusted_since(mark, key))
    }
  }
}

pub spec fn Changes.only_advances(self, earlier: Changes) -> Bool {
  identical(self, Changes { ..earlier, mark: @mark }) and @remembers(earlier)
}

// ## Writing and reading

pub fn Changes.note_import(edit self, take ids: List<Text>) {
  claim @remembers(old self)
  claim every id in old ids { @imported_since(old @mark, id) }

  @mark += 1
  @imports.insert(@mark, Import { ids })
}

// Notes that a decision has changed the record of this source.
pub fn Changes.note_record(edit self, id: Text) {
  @mark += 1
  @records.put(id, Change { mark: @mark })
}

pub fn Changes.note_trust(edit self, system: Text) {
  @mark += 1
  @trusts.put(system, Change { mark: @mark })
}

// Raises the mark to at least that one, and notes nothing.
pub fn Changes.advance_to(edit self, mark: Int) {
  claim @mark >= mark and @only_advances(old self)

  @mark = max(@mark, mark)
}

// The sources that were noted since that mark, for an import or a decision. One may come twice.
pub fn Changes.sources_since(self, mark: Int) -> List<Text> {
  claim every id: Text {
    result.has(id) == (@imported_since(mark, id) or @decided_since(mark, id))
  }

  @imports_since(mark) + @decisions_since(mark)
}

fn Changes.imports_since(self, mark: Int) -> List<Text> {
  claim every id: Text { result.has(id) == @imported_since(mark, id) }

  batches = @imports.all().after(mark).to_list()
  prove every entry in batches { entry.0 > mark }
  prove every entry in batches { @imports.row(entry.0) == entry.1 }
  batches.flat_map(((_, batch)) => batch.ids)
}

fn Changes.decisions_since(self, mark: Int) -> List<Text> {
  claim every id: Text { result.has(id) == @decided_since(mark, id) }

  @records.all_by(it => it.mark).after(mark).keys()
}

pub fn Changes.systems_since(self, mark: Int) -> List<Text> {
  claim every system: Text { result.has(system) == @trusted_since(mark, system) }

  @trusts.all_by(it => it.mark).after(mark).keys()
}
