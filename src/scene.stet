// One state of a story: a value for each of its fields, in the order that they were declared.

// A word of a script, which has no space and no control character.
pub type Value = Text where every byte in it.bytes { byte > ' ' }

// New values for some of a scene's fields, by position.
pub type Step = Map<Int, Value>

// A step copies a whole route of scenes, and a sync compares routes. So the values are kept in one
// shared text, with spaces between them, which is copied and compared all at once.
pub type Scene { text: Frozen<Text> }

// A space sorts before any byte of a value, so this is the order of the values, one by one.
pub Scene is Ordered

pub spec fn Scene.parts(self) -> List<List<u8>> { @text.bytes.parts(' ') }

pub fn Scene.new(values: [Value]) -> Scene {
  require not values.is_empty()

  Scene { text: Frozen.of(values.join(" ")) }
}

pub fn Scene.values(self) -> List<Str> { @text.split(' ').list() }

pub spec fn is_step(before: Scene, step: Step, after: Scene) -> Bool {
  was = before.parts()
  now = after.parts()
  now.size == was.size and every at in 0..was.size {
    if step.get(at) is some(value) { now[at] == value.bytes } else { now[at] == was[at] }
  }
}

pub fn Scene.after(self, step: Step) -> Scene {
  var values = @values()
  for at, value in step { values[at] = value }
  Scene { text: Frozen.of(values.join(" ")) }
}
