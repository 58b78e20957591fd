import ./scene { Scene }

const declarations = """
  best lap lowest  # in seconds
  collection badges
  total minutes
  story war ally=none reward=stick
  wallet gold 10
  device phone

  """

fn events(lines: Str) -> List<Event> { parse(declarations + lines).lines.map(line => line.event) }

fn complaint(lines: Str) -> Text {
  _ = parse(declarations + lines) catch e { return e.message }
  "accepted"
}

fn on_phone(action: Action) -> List<Event> { [:on_device("phone", action)] }

fn played(play: Play) -> List<Event> { on_phone(:act(:play(play))) }

test "each kind of line is read" {
  expect events("phone: score lap -3")
    == played(:score(scores.Field { name: "lap", goal: :lowest }, -3))
  expect events("phone: collect badges no#1 # why")
    == played(:collect(Item { collection: "badges", name: "no#1" }))
  expect events("\tphone:  add minutes 0\r\n") == played(:add("minutes", 0))
  expect events("phone: advance war reward=bow")
    == played(:advance("war", Scene(["none", "stick"]), Map.of_pairs([(1, "bow")])))
  expect events("phone: choose war 2") == on_phone(:act(:choose("war", 1)))
  expect events("wait 3\n\nsync") == [:wait(3), :sync]
}

test "a network line changes only the conditions that it names" {
  expect events("network loss=99 delay=0\nnetwork repeat=5")[1]
    == :network(Conditions { loss: 99, delay: 0, repeat: 5 })
}

test complaint {
  "total lap"                => "the field 'lap' is already declared"
  "device phone"             => "the device 'phone' is already declared"
  "sync\ntotal coins"        => "fields have to be declared before anything happens"
  "sync\ndevice console"     => "devices have to be declared before anything happens"
  "best points most"         => "expected highest or lowest, but found 'most'"
  "story love partner"       => "expected NAME=VALUE, but found 'partner'"
  "story love a=1 a=2"       => "'a' is given twice"
  "console: save"            => "no device is called 'console'"
  "phone: add coins 1"       => "no field is called 'coins'"
  "phone: add lap 1"         => "'lap' isn't a total"
  "phone: score minutes 1"   => "'minutes' isn't a best score"
  "phone: collect war sword" => "'war' isn't a collection"
  "phone: choose badges 1"   => "'badges' isn't a story"
  "phone: advance war lap=1" => "the story 'war' has no field 'lap'"
  "phone: add minutes -1"    => "expected a whole number from 0 to 9223372036854775807, but found '-1'"
  "phone: choose war 0"      => "expected a whole number from 1 to 9223372036854775807, but found '0'"
  "network loss=100"         => "'100' isn't a percentage from 0 to 99"
  "network loss=all"         => "'all' isn't a percentage from 0 to 99"
  "network lag=1"            => "expected loss, delay or repeat, but found 'lag'"
  "device \u{1b}[2J"         => "it has a control character"
}

test "a value with a control character is a mistake" {
  value = "a{Char(u8(each(0..32)))}b"
  expect complaint("{each("story love partner", "phone: advance war ally")}={value}") != "accepted"
}

test "a wallet's lines have to keep their form" {
  from_0 = "expected a whole number from 0 to 9223372036854775807"
  from_1 = "expected a whole number from 1 to 9223372036854775807"
  too_large = "9223372036854775808"
  expect complaint("wallet gems 0\nphone: earn gems 9223372036854775807") == "accepted"
  expect complaint("wallet gems {each("-1", "lots", too_large)}").starts_with(from_0)
  expect complaint("wallet lap 5") == "the field 'lap' is already declared"
  expect complaint("sync\nwallet gems 5") == "fields have to be declared before anything happens"
  expect complaint("phone: add gold 1") == "'gold' isn't a total"
  expect complaint("phone: buy gold 0 badges star").starts_with(from_1)
  expect complaint("phone: buy minutes 1 badges star") == "'minutes' isn't a wallet"
  expect complaint("phone: buy gold 1 war star") == "'war' isn't a collection"
  expect complaint("phone: buy gold 1 badges").contains("buy WALLET N COLLECTION ITEM")

  verb = each("earn", "spend")
  expect complaint("phone: {verb} gold {each("0", "-1", too_large)}").starts_with(from_1)
  expect complaint("phone: {verb} minutes 1") == "'minutes' isn't a wallet"
}

test "an import names one other device" {
  expect events("device tv\nphone: import tv") == on_phone(:import_save("tv"))
  expect complaint("phone: import tv") == "no device is called 'tv'"
  expect complaint("phone: import phone") == "'phone' can't import from itself"
  expect complaint("device tv\nphone: import {each("", "tv tv")}").contains("import DEVICE")
}

const job = "story job pay=0 tip=5\npays job pay gold\n"

test "a field pays one wallet, which is declared before it" {
  expect complaint("{job}pays job tip gold\nphone: advance job pay=7 tip=0") == "accepted"
  expect complaint("{job}wallet gems 0\npays job pay {each("gold", "gems")}")
    == "the field 'pay' of 'job' already pays a wallet"
  expect complaint("{job}pays job tip gems\nwallet gems 0") == "no field is called 'gems'"
  expect complaint("pays job pay gold\n{job}") == "no field is called 'job'"
  expect complaint("{job}pays job tip minutes") == "'minutes' isn't a wallet"
  expect complaint("{job}pays job fee gold") == "the story 'job' has no field 'fee'"
  expect complaint("pays minutes pay gold") == "'minutes' isn't a story"
  expect complaint("{job}sync\npays job tip gold")
    == "paying fields have to be declared before anything happens"
}

test "a paying field only takes plain digits" {
  value = each("007", "00", "+7", "-0", "-7", "7.0", "1_000", "none", "9223372036854775808")
  expect complaint("{job}phone: advance job pay={value}").starts_with("'pay' pays a wallet")
  expect complaint("story job pay={value}\npays job pay gold").starts_with("'pay' pays a wallet")
  expect complaint("{job}phone: advance job pay=9223372036854775807 tip={value}") == "accepted"
}

test "a mistake says where it is" {
  expect parse("device phone\n\nphone: jump") fails Invalid { line: 3, .. }
  expect parse("\u{feff}device phone\nstory war") fails Invalid { line: 2, .. }
  expect parse("total minutes") fails Invalid { line: none, .. }
}

table Ending | text: Str {
  lf         | "\n"
  cr         | "\r"
  cr_lf      | "\r\n"
}

table Sample | text: Str {
  blank      | ""
  spaces     | " \t"
  comment    | "# note"
  event      | "phone: add minutes 5"
  remarked   | "sync # why"
  mistaken   | "phone: jump"
}

test "each line is read and numbered, whichever endings the lines have" (
  samples: List<(Ending, Sample)>,
  last: Ending?,
) {
  var text = "total minutes\ndevice phone", expected = List<Line>(), mistakes = List<Int>()
  for (ending, sample) in samples {
    // An LF straight after a CR would be the rest of that ending, and not a new one.
    if text.ends_with("\r") and ending is :lf { text.add(" ") }
    text.add(ending.text + sample.text)
  }

  if last is some(ending) { text.add(ending.text) }
  for at, (_, sample) in samples {
    number = at + 3
    match sample {
      :blank | :spaces | :comment => {}
      :event => expected.push(Line { number, event: played(:add("minutes", 5))[0] })
      :remarked => expected.push(Line { number, event: :sync })
      :mistaken => mistakes.push(number)
    }
  }

  parsed = parse(text) catch e {
    expect not mistakes.is_empty() and e.line == mistakes.first()
    return
  }

  expect mistakes.is_empty() and parsed.lines == expected
}
