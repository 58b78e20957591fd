fn World.play_for(edit self, name: Str, minutes: Count) {
  @act(name, :play(:add("minutes", minutes)))
  @act(name, :save)
}

fn World.minutes(self) -> Text {
  @devices.map((_, device) => "{device.saved.sum(:field("minutes"))}").join(" ")
}

test "progress is relayed between devices that are never online together" (seed: Int) {
  var world = World(["console", "phone", "cloud"], seed)
  world.offline = Set.of(["phone"])
  world.play_for("console", 60)
  world.play_for("phone", 25)
  world.sync()
  expect world.minutes() == "60 25 60"

  world.offline = Set.of(["console"])
  world.sync()
  expect world.minutes() == "60 85 85"
}

test "a sync finishes on the worst network allowed" {
  var world = World(["console", "phone"], 1)
  world.set_conditions(Conditions { loss: 99, delay: 99, repeat: 99 })
  world.play_for("console", 60)
  world.play_for("phone", 25)
  world.sync()
  expect world.minutes() == "85 85"
}

test "an import leaves its source and the network alone, and moves only what's saved" {
  var world = World(["console", "phone"], 1)
  world.offline = Set.of(each(List<Text>(), ["console"], ["phone"], ["console", "phone"]))
  world.play_for("console", 60)
  world.act("console", :play(:add("minutes", 5)))
  world.act("phone", :play(:add("minutes", 7)))
  world.set_conditions(Conditions { loss: 0, delay: 99 })
  world.run_round()
  before = copy world

  world.import_save("phone", "console")
  expect world.minutes() == "60 60"
  expect world.devices["console"] == before.devices["console"]
  expect world.network.traffic == before.network.traffic
  expect world.network.in_flight == before.network.in_flight and world.offline == before.offline

  world.sync_all()
  expect world.minutes() == "72 72"
}

test "an import keeps what was only saved on its device" (seed: Int) {
  var world = World(["console", "phone"], seed)
  world.play_for("console", 60)
  world.play_for("phone", 25)
  world.import_save("phone", "console")
  expect world.minutes() == "60 85"

  world.play_for("phone", 1)
  world.sync()
  expect world.minutes() == "86 86"
}

test "an import is passed on to a peer that had confirmed the save before it" (seed: Int) {
  var world = World(["console", "phone", "cloud"], seed)
  world.offline = Set.of(["console"])
  world.play_for("console", 60)
  world.play_for("phone", 25)
  world.sync()
  world.import_save("phone", "console")
  world.sync()
  expect world.minutes() == "60 85 85"

  // One that brings nothing new leaves nothing to send.
  world.import_save("phone", "console")
  expect not world.devices["phone"].has_news_for("cloud")
}
