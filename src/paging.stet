// What the routes that list things have in common.
import json { Json }
import server/http
import server/store

pub type PageSize = Int where 1 <= it <= 200
pub data PageQuery is http.Query { cursor: Text = "", limit: PageSize = 50 }

// `next` is the cursor of the following page, or null after the last.
pub data Page<T> { items: List<T>, next: Text? }
pub Page<T: Json> is Json { writes_null = true }

pub fn reply<T: Owned>(take page: store.Page<T>) -> Page<T> {
  Page { items: take page.items, next: take page.next }
}
