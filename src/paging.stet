// What the catalog's lists read from the query, and what they send.
import json { Json }
import server/http
import server/store

pub type PageSize = Int where 1 <= it <= 200

// `from` is the previous page's `next`.
pub data Wanted is http.Query { from: Text = "", limit: PageSize = 50 }

// A list's pages are for finding an id. The whole of an item is at its own path.
pub data Summary is Json { id: Text, name: Text, owner: Text }

pub data Listing { items: List<Summary>, next: Text? }
pub Listing is Json { writes_null = true }

pub fn Listing.new(take page: store.Page<Summary>) -> Listing {
  Listing { items: page.items, next: page.next }
}
