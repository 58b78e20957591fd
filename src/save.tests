import ./rivals
import ./scene { Scene, Value }

const points = scores.Field { name: "points", goal: :highest }

fn played(device: Str, score: Int, badge: Str, minutes: Count, ending: [Value]) -> Save {
  var save = Save {}
  save.scores.record(points, score)
  save.inventory.collect(Item { collection: "badges", name: badge })
  save.totals.get_or_insert(:field("minutes"), Tally()).raise(device, minutes)
  branch = story.Branch { path: Frozen.of([Scene(ending)]), played_on: device }
  save.stories.get_or_insert("war", Story()).write(device, branch, Set())
  save
}

test "each kind of field is merged in its own way" {
  console = played("console", 900, "knight", 60, ["crown", "sword"])
  phone = played("phone", 700, "outlaw", 25, ["rebels", "bow"])
  var save = Save {}
  for arrived in [phone, console, phone] { save.merge(arrived) }

  expect save.scores.get(points) == 900
  expect save.inventory.items.map(item => item.name).sorted() == ["knight", "outlaw"]
  expect save.sum(:field("minutes")) == 85
  expect rivals.of(save.story("war")).map(rival => rival.scene().values().join(" "))
    == ["crown sword", "rebels bow"]
}

test "fields that nobody has played are empty" {
  save = played("phone", 700, "outlaw", 25, ["rebels", "bow"])
  expect save.sum(:field("coins")) == 0
  expect save.story("romance") == Story()
}
