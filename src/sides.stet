// The two places that a copy of a file can be in.
pub table Side | place: Str {
  stick        | "on the stick"
  depot        | "at the depot"
}

pub fn Side.opposite(self) -> Side {
  if self is :stick { :depot } else { :stick }
}
