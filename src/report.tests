import ./basics { Count }
import ./device { Device }
import ./inventory { Item }

fn war() -> Plot { Plot(Map.of_pairs([("ally", "none"), ("reward", "stick")])) }

fn sample() -> Game {
  Game(Map.of_pairs([
    ("lap", Kind.best(:lowest)),
    ("badges", Kind.collection),
    ("minutes", Kind.total),
    ("war", Kind.story(war())),
  ]))
}

fn played(name: Str, lap: Int, badge: Str, minutes: Count, ally: Str) -> Save {
  var device = Device(name)
  device.play(:score(scores.Field { name: "lap", goal: :lowest }, lap))
  device.play(:collect(Item { collection: "badges", name: badge }))
  device.play(:add("minutes", minutes))
  device.play(:advance("war", war().opening, Map.of_pairs([(0, ally)])))
  device.save()
  device.saved
}

test "a new game shows each story's opening" {
  expect of(sample(), Save {}, "phone") == """
    phone:
      lap      -
      badges   -
      minutes  0
      war      ally=none reward=stick
    """
}

test "a merged save lists its rival branches" {
  var save = played("phone", 61, "outlaw", 25, "rebels")
  save.merge(played("console", 64, "knight", 60, "crown"))
  expect of(sample(), save, "phone") == """
    phone:
      lap      61
      badges   knight, outlaw
      minutes  85 (console 60, phone 25)
      war      has diverged:
        1) ally=crown reward=stick (played on console)
        2) ally=rebels reward=stick (played on phone)
    """
}
