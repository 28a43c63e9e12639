// How far a reviewer has got with a cursor. CURSOR and FETCH each replace the whole of it, so a
// page can't outlast its cursor, nor a dropped DIFFER its page.
import ./offers { Cursor, Page }
import ./review { DroppedDiffers, Transaction }

pub type Paging = no_cursor | opened(Cursor) | fetched(page: Page, dropped: DroppedDiffers)

const none_dropped = DroppedDiffers()

pub fn Paging.cursor(self) -> read Cursor? {
  match self {
    :no_cursor => none
    :opened(cursor) => cursor
    :fetched(page, _) => page.cursor
  }
}

pub fn Paging.page(self) -> read Page? {
  if self is :fetched(page, _) { page } else { none }
}

pub fn Paging.dropped(self) -> read DroppedDiffers {
  if self is :fetched(_, dropped) { dropped } else { none_dropped }
}

// With no page there's nothing to accept, so they needn't be remembered.
pub fn Paging.remember_differs_of(edit self, failed: Transaction) {
  if edit self is :fetched(_, dropped) { dropped.add_from(failed) }
}
