// The two ends of the lock.

pub type Side = upper | lower

pub fn Side.other(self) -> Side {
  match self {
    :upper => :lower
    :lower => :upper
  }
}

pub data BySide<T> { upper: T, lower: T }

pub fn BySide.at(self, side: Side) -> edit T {
  match side {
    :upper => @upper
    :lower => @lower
  }
}
