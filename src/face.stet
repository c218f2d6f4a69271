// The island's two faces. Each has one team and one town.

pub type Face = top | under

pub table Face.other(self) -> Face {
  :top   => :under
  :under => :top
}

// One value for each face.
pub data Both<T> { top: T, under: T }

pub fn Both.on(self, face: Face) -> edit T {
  match face {
    :top => @top
    :under => @under
  }
}
