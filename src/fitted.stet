// A stored list that takes no more memory after a restart than it did when it was saved.
//
// The store grows a long list or set by doubling as it reads it back, which leaves up to half of it
// spare. Room for a draft or an import is judged by what memory holds now, so that would come out
// of what's kept for live work.
pub data Fitted<T: Copy + Owned> { items: Frozen<List<T>> }

// It's saved as the plain list.
pub Fitted<T> is StandIn {
  is_lossless = true

  fn stand_in(self) -> Frozen<List<T>> { @items }

  // A written `copy` keeps no spare room, in the list or in its items' sets.
  fn from_stand_in(take grown: Frozen<List<T>>) -> Fitted<T>? {
    Fitted { items: Frozen.of(copy grown.value) }
  }
}
