fn World.play_for(edit self, name: Str, minutes: tally.Count) {
  @act(name, :play(:add("minutes", minutes)))
  @act(name, :save)
}

fn World.minutes(self) -> Text {
  @devices.map((_, device) => "{device.saved.sum(:field("minutes"))}").join(" ")
}

test "progress is relayed between devices that are never online together" (seed: Int) {
  var world = World(["console", "phone", "cloud"], seed)
  world.offline = Set.of(["phone"])
  world.play_for("console", 60)
  world.play_for("phone", 25)
  world.sync()
  expect world.minutes() == "60 25 60"

  world.offline = Set.of(["console"])
  world.sync()
  expect world.minutes() == "60 85 85"
}

test "a sync finishes on the worst network allowed" {
  var world = World(["console", "phone"], 1)
  world.set_conditions(Conditions { loss: 99, delay: 99, repeat: 99 })
  world.play_for("console", 60)
  world.play_for("phone", 25)
  world.sync()
  expect world.minutes() == "85 85"
}
