// When each source was imported, and when its record and its system's trust last changed. Time is
// counted in marks, and each change takes the next one.
import server/store

data Import { ids: List<Text> }
data Change { mark: Int }
data ChangeIndexes { mark: store.Index<Int> }

ChangeIndexes is store.Indexes<Text, Change> {
  fn add_keys(edit self, _id: Text, change: Change) { @mark.add(change.mark) }
}

pub type Changes {
  // Data from before exports has no rows here. It's at mark 1, since 0 asks for the whole list.
  pub readonly mark: Int = 1,
  // A batch is one row, under its mark. A row for each source would slow imports and restarts.
  imports: store.Table<Int, Import> = store.Table(),
  // These keep just the latest change of each source or system, so they can't outgrow the list.
  records: store.Table<Text, Change, store.InMemory, ChangeIndexes> = store.Table(),
  trusts: store.Table<Text, Change, store.InMemory, ChangeIndexes> = store.Table(),
}

pub Changes is store.Tables

pub fn Changes.new() -> Changes { Changes {} }

pub fn Changes.note_import(edit self, take ids: List<Text>) {
  @mark += 1
  @imports.insert(@mark, Import { ids })
}

// Notes that a decision has changed the record of this source.
pub fn Changes.note_record(edit self, id: Text) {
  @mark += 1
  @records.put(id, Change { mark: @mark })
}

pub fn Changes.note_trust(edit self, system: Text) {
  @mark += 1
  @trusts.put(system, Change { mark: @mark })
}

// The sources that were noted since that mark, for an import or a decision. One may come twice.
pub fn Changes.sources_since(self, mark: Int) -> List<Text> {
  @imports.all().after(mark).values().flat_map(batch => batch.ids)
    + @records.all_by(it => it.mark).after(mark).keys()
}

pub fn Changes.systems_since(self, mark: Int) -> List<Text> {
  @trusts.all_by(it => it.mark).after(mark).keys()
}
