// What each team keeps from the other. `on` is the only way to read it, so main.stet can list all
// the code that does. Add no other way.
import ./face { Both, Face }

pub type Secrets<T> { both: Both<T> }

pub fn Secrets.new(take top: T, take under: T) -> Secrets<T> {
  Secrets { both: Both { top, under } }
}

pub fn Secrets.on(self, face: Face) -> read T { @both.on(face) }

pub fn Secrets.set(edit self, face: Face, take value: T) { @both.on(face) = value }
