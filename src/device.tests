import ./quest { listed_endings }
import ./scene { Scene }

// Each story here has one field. It opens at a number, so that it can pay a wallet.
const opening = "3"
const sword = Item { collection: "gear", name: "sword" }

fn coins() -> Wallet { Wallet { id: 0, opening: 100 } }
fn gems() -> Wallet { Wallet { id: 1, opening: 10 } }

// The quest's only field pays this wallet.
fn wages() -> Wallet {
  var wallet = Wallet { id: 2, opening: 0 }
  wallet.add_paying_field("quest", Scene([opening]), 0)
  wallet
}

fn minutes(amount: Count) -> Play { :add("minutes", amount) }

fn step(to: Str, story: Str = "quest") -> Play {
  :advance(story, Scene([opening]), Map.of_pairs([(0, to)]))
}

fn after(name: Str, plays: [Play]) -> Device {
  var device = Device(name)
  for play in plays { device.play(play) }
  device.save()
  device
}

fn Device.offer_to(self, peer: Device) -> Packet {
  [packet] = @offers([peer.name]) else panic("there should be one offer")
  packet
}

fn Device.confirm(edit self, offer: Packet) -> Packet {
  @receive(offer) else panic("there should be a reply")
}

fn Device.hear_from(edit self, other: Device) { _ = @confirm(other.offer_to(self)) }

fn Device.quest(self) -> Story { @saved.story("quest") }

fn diverged() -> Device {
  var phone = after("phone", [step("cave")])
  phone.hear_from(after("console", [step("tower")]))
  phone
}

test "a crash loses what wasn't saved, and nothing else" {
  var phone = after("phone", [minutes(10), minutes(5), step("cave")])
  phone.play(minutes(100))
  phone.play(step("lair"))
  phone.crash()
  phone.play(minutes(1))
  phone.save()
  phone.save()
  expect phone.saved.sum(:field("minutes")) == 16
  expect listed_endings(phone.quest()) == "cave"
}

test "a share that would overflow is refused" {
  var phone = after("phone", [minutes(Int.max_value())])
  expect phone.play(minutes(1)) fails Refusal.too_large
  expect not phone.has_unsaved()
}

test "a branch that arrives during a session is neither mixed in nor overwritten" {
  var phone = Device("phone")
  phone.play(step("cave"))
  phone.hear_from(after("console", [step("tower")]))
  phone.play(step("lair"))
  phone.save()
  expect listed_endings(phone.quest()) == "lair tower"
  expect phone.play(step("hoard")) fails Refusal.diverged
}

test "a step that changes nothing is no rival, but it does begin a session" {
  var phone = Device("phone")
  phone.play(step(opening))
  phone.hear_from(after("console", [step("tower")]))
  plays_on = each(false, true)
  if plays_on { phone.play(step("cave")) }
  phone.save()
  expect listed_endings(phone.quest()) == if plays_on { "cave tower" } else { "tower" }
}

test "a choice has to be one that was shown, since the last crash" {
  var phone = diverged()
  expect phone.choose("quest", 0) fails Refusal.not_asked
  phone.ask("quest")
  expect phone.choose("quest", each(-1, 2)) fails Refusal.no_such_branch
  phone.crash()
  expect phone.choose("quest", 0) fails Refusal.not_asked
}

test "a choice survives a crash, along with what was collected before it" {
  var phone = diverged()
  badge = Item { collection: "badges", name: "spelunker" }
  phone.play(:collect(badge))
  phone.ask("quest")
  phone.choose("quest", 1)
  phone.crash()
  expect listed_endings(phone.quest()) == "tower"
  expect phone.saved.inventory.has(badge)
}

test "a choice keeps steps that were unsaved, and so weren't shown" {
  var phone = after("phone", [step("cave")])
  phone.play(step("lair"))
  phone.hear_from(after("console", [step("tower")]))
  phone.ask("quest")
  phone.choose("quest", 1)
  expect listed_endings(phone.quest()) == "lair tower"
}

test "a choice in one story leaves another's branches, and its question" {
  var phone = after("phone", [step("cave"), step("ash", story: "romance")])
  phone.hear_from(after("console", [step("tower"), step("mira", story: "romance")]))
  romance = phone.saved.story("romance")
  phone.ask("romance")
  question = copy phone.last_question("romance")
  phone.ask("quest")
  phone.choose("quest", 1)
  expect listed_endings(phone.quest()) == "tower" and phone.saved.story("romance") == romance
  expect question is not none and phone.last_question("romance") == question
}

test "a save is offered until it's confirmed, and again after a crash" {
  var phone = after("phone", [minutes(10)]), console = Device("console")
  expect console.offers(["phone", "console"]).is_empty()
  reply = console.confirm(phone.offer_to(console))
  expect phone.has_news_for("console")
  expect phone.receive(reply) is none
  expect phone.offers(["phone", "console"]).is_empty()
  phone.crash()
  console.hear_from(phone)
  expect console.saved.sum(:field("minutes")) == 10
}

test "a late confirmation doesn't hold back a newer save" {
  var phone = after("phone", [minutes(10)]), console = Device("console")
  late = console.confirm(phone.offer_to(console))
  phone.crash()
  phone.play(minutes(5))
  phone.save()
  _ = phone.receive(late)
  console.hear_from(phone)
  expect console.saved.sum(:field("minutes")) == 15
}

test "unsaved minutes aren't offered" {
  var phone = after("phone", [minutes(10)]), console = Device("console")
  phone.play(minutes(100))
  console.hear_from(phone)
  expect console.saved.sum(:field("minutes")) == 10
}

test "a device may spend what has synced in and what it hasn't saved, and no more" {
  var phone = after("phone", [:spend(coins(), 30)])
  phone.play(:earn(coins().id, 5))
  phone.hear_from(after("console", [:earn(coins().id, 50), :spend(coins(), 10)]))
  expect phone.play(:spend(coins(), 116)) fails Refusal.not_enough
  phone.play(:spend(coins(), 115))
  expect phone.balance(coins()) == 0
  phone.crash()
  expect phone.balance(coins()) == 110
}

test "a device's earnings and spendings each have a limit, which is tested after the balance" {
  most = Int.max_value()
  var phone = after("phone", [:earn(coins().id, most), :spend(coins(), most)])
  expect phone.play(:earn(coins().id, 1)) fails Refusal.too_large
  expect phone.play(:spend(coins(), 101)) fails Refusal.not_enough
  expect phone.play(:spend(coins(), 100)) fails Refusal.too_large
  expect not phone.has_unsaved()
}

test "an item that's owned is refused before its price is looked at" {
  var phone = Device("phone")
  phone.hear_from(after("console", [each(Play.collect(sword), Play.buy(gems(), 1, sword))]))
  expect phone.play(:buy(coins(), 101, sword)) fails Refusal.already_owned
  expect not phone.has_unsaved()
}

test "an unsaved purchase and one that syncs in are charged once" {
  (own, arrived, left) = each(
    (Play.buy(coins(), 60, sword), Play.buy(coins(), 45, sword), (55, 10)),
    (Play.buy(coins(), 45, sword), Play.buy(coins(), 60, sword), (55, 10)),
    (Play.buy(coins(), 60, sword), Play.buy(coins(), 60, sword), (40, 10)),
    (Play.buy(coins(), 60, sword), Play.buy(gems(), 3, sword), (40, 10)),
    (Play.buy(gems(), 3, sword), Play.buy(coins(), 60, sword), (40, 10)),
    (Play.buy(gems(), 3, sword), Play.collect(sword), (100, 7)),
  )
  var phone = Device("phone")
  phone.play(own)
  phone.hear_from(after("console", [arrived]))
  expect phone.balance(coins()) == left.0 and phone.balance(gems()) == left.1
  phone.save()
  expect phone.balance(coins()) == left.0 and phone.balance(gems()) == left.1
}

test "prices don't count toward the limit on spending" {
  most = Int.max_value()
  var phone = after("phone", [:earn(coins().id, most), :spend(coins(), most)])
  phone.play(:buy(coins(), 100, sword))
  expect phone.balance(coins()) == 0
}

test "a branch that's only behind another doesn't lower what a story pays" {
  var phone = after("phone", [step("10")])
  phone.hear_from(after("console", [step("10"), step("50")]))
  expect phone.balance(wages()) == 50
}

test "a step that changes nothing holds a wallet to its session's branch" {
  var phone = Device("phone")
  phone.play(step(opening))
  phone.hear_from(after("console", [step("50")]))
  expect phone.balance(wages()) == 3
  phone.save()
  expect phone.balance(wages()) == 50
}

test "choosing a poorer branch keeps what was bought, saved or not" {
  var phone = after("phone", [step("50")])
  phone.play(:buy(wages(), 40, sword))
  if each(false, true) { phone.save() }
  phone.hear_from(after("console", [step("10")]))
  phone.ask("quest")
  phone.choose("quest", 0)
  expect listed_endings(phone.quest()) == "10" and phone.saved.inventory.has(sword)
  expect phone.balance(wages()) == -30
}
