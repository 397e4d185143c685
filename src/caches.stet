// A cache of one item. Whoever gets the item has to check that it's still the right one.

pub port type Latest<T: Owned> { item: Frozen<T>? }

pub fn empty<T: Owned>() -> Latest<T> { Latest { item: none } }

pub fn Latest.get<T: Owned>(self) -> Frozen<T>? { @item }

pub fn Latest.put<T: Owned>(edit self, take item: Frozen<T>) { @item = item }
