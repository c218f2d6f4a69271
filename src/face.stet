// The island's two faces. Each has one team and one town.

pub type Face = top | under

pub table Face.other(self) -> Face {
  :top   => :under
  :under => :top
}

claim every face: Face { face.other() != face }

// One value for each face.
pub data Both<T> { top: T, under: T }

pub fn Both.on(self, face: Face) -> edit T {
  match face {
    :top => @top
    :under => @under
  }
}

// The claims about each face's town, team and secrets all rely on `on` to tell the two apart.
pub proof fn each_face_has_its_own(both: Both<Int>) {
  claim both.on(:top) == both.top and both.on(:under) == both.under
}
