// Every list is in the order of its rows' ids, and a page goes on after the last id of the one
// before. The store's own cursors aren't used, because one starts over when its index is replaced,
// and a search that spanned a change of alphabet would then repeat entries. A search for a range of
// lengths has another order, which is in ranges.stet, and cursors of its own.
import server/http
import server/store

pub type PageSize = Int where 1 <= it <= 200
pub type Cursor = Text where it.size <= 100

pub data Wanted is http.Query { after: Cursor = "", limit: PageSize = 50 }

// What to pass as `after` for the following page, or none if this is the last.
pub fn next<Item: Copy + Owned>(page: store.Page<Item>, id: fn(Item) -> Text) -> Text? {
  if page.next is none { none } else { page.items.last().map(item => id(item)) }
}
