// How a client asks for part of a list, and what it gets.
import json { Json }
import server/http
import server/store

pub type PageSize = Int where 1 <= it <= 200

pub data Wanted { cursor: Text = "", limit: PageSize = 50 }
pub Wanted is http.Query

// `next` is the cursor for the following page, and is null on the last.
pub data Listing<T> { items: List<T>, next: Text? }
pub Listing<T: Json> is Json { writes_null = true }

pub fn listing<T: Owned>(take page: store.Page<T>) -> Listing<T> {
  Listing { items: page.items, next: page.next }
}
