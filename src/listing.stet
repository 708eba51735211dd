// Pages through the recorded links, when only some of them belong in the list.
import json { Json }
import server/http

const max_batch = 500

type Limit = Int where 1 <= it <= max_batch

pub data Cursor is http.Query { after: Int = 0, limit: Limit? = none }

// The list is complete only once `next` is none. Until then, pass it as `after`.
pub data Listing<T> { items: List<T>, next: Int? }
Listing<T: Json> is Json

// A request reads links a batch at a time, until it has enough to show or has read too many.
pub data Effort { batch_size: Int = max_batch, batches: Int = 40, enough: Int = 100 }

pub fn Cursor.effort(self) -> Effort {
  if @limit is some(limit) { Effort { batch_size: limit, batches: 1 } } else { Effort {} }
}

pub data Examined<T> { id: Int, item: T? }

// `examine` looks at up to so many links after an id, in order.
pub fn scan<T: Copy + Owned, E>(
  cursor: Cursor,
  effort: Effort,
  examine: fn(Int, Int) -> List<Examined<T>> fails E,
) -> Listing<T> {
  var items = List<T>(), after = cursor.after
  for _ in 0..effort.batches {
    batch = examine(after, effort.batch_size)
    items.append(batch.filter_map(link => link.item))
    if batch.size < effort.batch_size { return Listing { items, next: none } }

    after = batch[batch.size - 1].id
    if items.size >= effort.enough { break }
  }

  Listing { items, next: after }
}
