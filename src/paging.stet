// Every list is sent in pages: `?from=` takes the `next` of the page before.
import json { Json }
import server/http
import server/store

pub type PageSize = Int where 1 <= it <= 500
pub data Wanted is http.Query { from: Text = "", limit: PageSize = 100 }

pub data Listing<T> { items: List<T>, next: Text? }
pub Listing<T: Json> is Json { writes_null = true }

pub fn listing<T: Owned>(take page: store.Page<T>) -> Listing<T> {
  Listing { items: take page.items, next: take page.next }
}
