// What every list takes and returns.
import json
import server/http
import server/store

pub type PageSize = Int where 1 <= it <= 200

pub data Wanted { cursor: Text = "", limit: PageSize = 50 }
pub Wanted is http.Query

// `next` is the cursor for the following page, or null on the last one.
pub data Listing<T> { items: List<T>, next: Text? }
pub Listing<T: json.Json> is json.Json { writes_null = true }

pub fn listing<T: Owned>(take page: store.Page<T>) -> Listing<T> {
  Listing { items: take page.items, next: page.next }
}
