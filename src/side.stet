// The two implementations. Both dial in to the relay, so these are just their roles in the draft.
pub type Side = client | server

pub fn Side.other(self) -> Side {
  if self is :client { :server } else { :client }
}

pub data PerSide<T> { client: T, server: T }

pub fn PerSide.of(self, side: Side) -> edit T {
  if side is :client { @client } else { @server }
}
