// One state of a story: a value for each of its fields, in the order that they were declared.

// A word of a script, which has no space and no control character.
pub type Value = Text where every byte in it.bytes { byte > ' ' }

// New values for some of a scene's fields, by position.
pub type Step = Map<Int, Value>

// A step copies a whole route of scenes, and a sync compares routes. So the values are kept in one
// shared text, with spaces between them, which is copied and compared all at once.
pub type Scene { text: Frozen<Text> }

// A space sorts before any byte of a value, so this is the order of the values, one by one.
pub Scene is Ordered

pub spec fn Scene.parts(self) -> List<List<u8>> { @text.bytes.parts(' ') }

pub fn Scene.new(values: [Value]) -> Scene {
  require not values.is_empty()
  claim result.parts() == values.map(value => value.bytes)

  Scene { text: Frozen.of(values.join(" ")) }
}

pub fn Scene.values(self) -> List<Str> {
  claim result == @parts()
  claim every value in result { not value.has(' ') }

  @text.split(' ').list()
}

pub spec fn is_step(before: Scene, step: Step, after: Scene) -> Bool {
  was = before.parts()
  now = after.parts()
  now.size == was.size and every at in 0..was.size {
    if step.get(at) is some(value) { now[at] == value.bytes } else { now[at] == was[at] }
  }
}

pub fn Scene.after(self, step: Step) -> Scene {
  claim is_step(self, step, result)
  claim (result == self) == is_step(self, step, self)

  var values = @values()
  for at, value in step {
    invariant values.size == @parts().size and every field in 0..values.size {
      if step.get(field) is some(given) and not _rest.has(field) {
        values[field] == given
      } else {
        values[field].bytes == @parts()[field]
      }
    }

    values[at] = value
  }

  prove every value in values { not value.has(' ') }
  next = Scene { text: Frozen.of(values.join(" ")) }
  prove if is_step(self, step, self) { next.parts() == @parts() }
  next
}
