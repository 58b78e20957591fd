// These tests run the real main on a simulated machine.
import server/scenarios { CommandResult, run_command }

pub const road_trip: [u8] = embed "../examples/road-trip.txt"

pub const war_game = """
  collection badges
  story war ally=none reward=none
  device console
  device phone
  device handheld

  """

// Runs `scene` on a machine whose file "script" holds `text`.
pub fn with_script(text: Str, scene: fn()) {
  scenarios.run(main, autostart: false, files: [("script", text)], scene)
}

// The script has to print just this, with the packet counts of the default seed.
pub fn expect_output(text: Str, expected: Str, input: Str = "") {
  with_script(text, () => {
    expect run_command("script", input: input)
      == CommandResult { exit_code: 0, stdout: "{expected}\n" }
  })
}

// Leaves out the packet counts, which are all that the seed should change.
pub fn printed(result: CommandResult) -> Text {
  expect result.exit_code == 0 and result.stderr == ""
  result.stdout.lines().filter(line => not line.starts_with("Synced ")).join("\n")
}

pub fn prompt(story: Str, branches: Int = 2) -> Text {
  "Which branch of {story} do you keep? "
    + "Type 1 to {branches}, or just Enter to keep them all for now."
}

test "the example merges alike, whatever the network does" (seed: u32) with scenarios {
  with_script(road_trip.utf8_lossy(), () => {
    expect printed(run_command("script --seed {seed}", input: "2\n")) == """
      Merged save:
        high_score    9100
        fastest_lap   58
        achievements  knighted, outlaw
        minutes       115 (console 90, phone 25)
        war           has diverged:
          1) chapter=3 ally=crown reward=greatsword (played on console)
          2) chapter=3 ally=rebels reward=longbow (played on phone)
        romance       partner=mira
      {prompt("war")}
      Merged save:
        high_score    9100
        fastest_lap   58
        achievements  knighted, outlaw
        minutes       115 (console 90, phone 25)
        war           chapter=3 ally=rebels reward=longbow
        romance       partner=mira
      """
  })
}

test "a choice keeps every badge, and a third branch that wasn't shown" with scenarios {
  lines = """
    handheld: offline
    handheld: advance war ally=pirates reward=ship
    handheld: save
    console: advance war ally=crown reward=sword
    console: collect badges knight
    console: save
    phone: advance war ally=rebels reward=bow
    phone: save
    sync
    phone: collect badges outlaw
    phone: show
    handheld: online
    sync
    phone: choose war 2
    """
  with_script(war_game + lines, () => {
    expect printed(run_command("script")) == """
      phone (without its unsaved progress):
        badges  knight
        war     has diverged:
          1) ally=crown reward=sword (played on console)
          2) ally=rebels reward=bow (played on phone)
      Merged save:
        badges  knight, outlaw
        war     has diverged:
          1) ally=pirates reward=ship (played on handheld)
          2) ally=rebels reward=bow (played on phone)
      {prompt("war")}
      """
  })
}

test "nothing is asked if one device just got further, or both did the same" with scenarios {
  lines = """
    console: advance war ally=crown
    phone: advance war ally=crown
    handheld: advance war ally=crown
    handheld: advance war reward=sword
    """
  with_script(war_game + lines, () => {
    expect printed(run_command("script"))
      == "Merged save:\n  badges  -\n  war     ally=crown reward=sword"
  })
}

// The handheld only took the console's first step, so its save is an earlier point on that route.
test "nothing is asked about a point on either of two routes that met" with scenarios {
  phone_route = each("cave", "wood", "cave moat bridge")
  going_on = each(
    "console: advance quest at=hoard",
    "laptop: advance quest at=zoo\nlaptop: save\nsync\nconsole: show\nconsole: choose quest 1",
  )
  text = """
    story quest at=gate
    device console
    device phone
    device handheld
    device laptop
    handheld: offline
    laptop: offline
    handheld: advance quest at=tower
    console: advance quest at=tower
    console: advance quest at=lair
    console: save
    {phone_route.words().map(place => "phone: advance quest at={place}").join("\n")}
    phone: advance quest at=lair
    phone: save
    sync
    laptop: online
    {going_on}
    """
  with_script(text, () => {
    ending = if going_on.contains("choose") { "lair" } else { "hoard" }
    expect printed(run_command("script")).ends_with("Merged save:\n  quest  at={ending}")
  })
}

test "a device that only repeated the steps after two routes met is no rival" with scenarios {
  text = """
    story quest at=start
    device console
    device phone
    device handheld
    handheld: offline
    console: advance quest at=tower
    console: advance quest at=lair
    console: save
    phone: advance quest at={each("cave", "wood")}
    phone: advance quest at=lair
    phone: save
    sync
    console: advance quest at=hoard
    console: advance quest at=home
    console: save
    handheld: advance quest at=tower
    handheld: advance quest at=lair
    handheld: advance quest at=hoard
    handheld: save
    """
  expected = """
    Synced 3 devices. Packets so far: 140 sent, 37 lost, 21 repeated.
    Merged save:
      quest  at=home
    """
  expect_output(text, expected)
}

test "a device that repeated the steps after two routes met, and went further, leads"
    with scenarios {
  text = """
    story quest at=start
    device console
    device phone
    device handheld
    handheld: offline
    console: advance quest at=tower
    console: advance quest at=lair
    console: save
    phone: advance quest at=cave
    phone: advance quest at=lair
    phone: save
    sync
    console: advance quest at=hoard
    console: save
    handheld: advance quest at=tower
    handheld: advance quest at=lair
    handheld: advance quest at=hoard
    handheld: advance quest at=home
    handheld: save
    """
  expected = """
    Synced 3 devices. Packets so far: 140 sent, 37 lost, 21 repeated.
    Merged save:
      quest  at=home
    """
  expect_output(text, expected)
}

test "the same errands in another order are no rival, and don't hold up a step" with scenarios {
  text = """
    collection achievements
    total minutes
    story war chapter=1 key=no map=no
    device console
    device phone
    console: advance war key=yes
    console: advance war map=yes
    console: advance war chapter=2
    console: add minutes 50
    console: save
    phone: advance war map=yes
    phone: advance war key=yes
    phone: collect achievements explorer
    phone: add minutes 20
    phone: save
    sync
    phone: show
    phone: advance war chapter=3
    """
  expected = """
    phone:
      achievements  explorer
      minutes       70 (console 50, phone 20)
      war           chapter=2 key=yes map=yes
    Synced 2 devices. Packets so far: 46 sent, 11 lost, 8 repeated.
    Merged save:
      achievements  explorer
      minutes       70 (console 50, phone 20)
      war           chapter=3 key=yes map=yes
    """
  expect_output(text, expected)
}

test "one step is behind two that set the same fields and played on" with scenarios {
  text = """
    story war chapter=1 ally=none reward=none
    device console
    device phone
    phone: advance war ally=crown reward=sword
    console: advance war ally=crown
    console: advance war reward=sword
    console: advance war chapter=2
    """
  expected = """
    Synced 2 devices. Packets so far: 21 sent, 3 lost, 4 repeated.
    Merged save:
      war  chapter=2 ally=crown reward=sword
    """
  expect_output(text, expected)
}

test "a branch that took more steps to a scene is still a rival" with scenarios {
  text = """
    story quest at=start
    device console
    device phone
    console: advance quest at=lair
    console: advance quest at=hoard
    console: advance quest at=home
    console: save
    phone: advance quest at=cave
    phone: advance quest at=lair
    phone: save
    """
  expected = """
    Synced 2 devices. Packets so far: 21 sent, 3 lost, 4 repeated.
    Merged save:
      quest  has diverged:
        1) at=lair (played on phone)
        2) at=home (played on console)
    {prompt("quest")}
    """
  expect_output(text, expected)
}

test "going back to a scene that both devices passed is asked about" with scenarios {
  text = """
    story quest at=start
    device console
    device phone
    console: advance quest at=cave
    console: advance quest at=lair
    console: save
    sync
    phone: advance quest at=cave
    phone: save
    console: advance quest at=hoard
    console: advance quest at=home
    console: advance quest at=feast
    console: save
    """
  expected = """
    Synced 2 devices. Packets so far: 43 sent, 18 lost, 3 repeated.
    Merged save:
      quest  has diverged:
        1) at=cave (played on phone)
        2) at=feast (played on console)
    {prompt("quest")}
    Synced 2 devices. Packets so far: 53 sent, 22 lost, 4 repeated.
    Merged save:
      quest  at=cave
    """
  expect_output(text, expected, input: "1\n")
}

test "a choice remembers the chosen branch's scenes, and not the rejected one's" with scenarios {
  text = """
    story quest at=start
    device console
    device phone
    device handheld
    device tablet
    handheld: offline
    tablet: offline
    console: advance quest at=field
    console: advance quest at=keep
    console: advance quest at=throne
    console: save
    phone: advance quest at=cave
    phone: advance quest at=lair
    phone: advance quest at=hoard
    phone: save
    handheld: advance quest at=lair
    handheld: save
    tablet: advance quest at=river
    tablet: advance quest at=keep
    tablet: save
    sync
    console: show
    console: choose quest 2
    """
  expected = """
    console:
      quest  has diverged:
        1) at=hoard (played on phone)
        2) at=throne (played on console)
    Synced 4 devices. Packets so far: 220 sent, 62 lost, 46 repeated.
    Merged save:
      quest  has diverged:
        1) at=throne (played on console)
        2) at=lair (played on handheld)
    {prompt("quest")}
    """
  expect_output(text, expected)
}

test "a branch is no rival if it's behind one that's behind a third" with scenarios {
  text = """
    story quest at=start
    device console
    device phone
    device handheld
    handheld: advance quest at=cave
    handheld: save
    phone: advance quest at=wood
    phone: advance quest at=cave
    phone: advance quest at=lair
    phone: save
    console: advance quest at=field
    console: advance quest at=tower
    console: advance quest at=lair
    console: advance quest at=hoard
    console: save
    """
  expected = """
    Synced 3 devices. Packets so far: 64 sent, 19 lost, 5 repeated.
    Merged save:
      quest  at=hoard
    """
  expect_output(text, expected)
}

test "each story is asked about until it's answered or put off" with scenarios {
  text = """
    story war ally=none
    story love partner=none
    device console
    device phone
    console: advance war ally=crown
    console: advance love partner=ash
    phone: advance war ally=rebels
    phone: advance love partner=mira
    """
  war = """
      war   has diverged:
        1) ally=crown (played on console)
        2) ally=rebels (played on phone)
    """
  before = """
    Merged save:
    {war}
      love  has diverged:
        1) partner=ash (played on console)
        2) partner=mira (played on phone)
    """
  with_script(text, () => {
    expect printed(run_command("script")) == "{before}\n{prompt("war")}\n{prompt("love")}"
    expect printed(run_command("script", input: "\n0\n3\nash\n 1 \r\n")) == """
      {before}
      {prompt("war")}
      {"{prompt("love")}\n".repeat(4)}Merged save:
      {war}
        love  partner=ash
      """
  })
}

test "a choice is from the list that was shown last" with scenarios {
  lines = """
    console: advance war ally=crown reward=sword
    console: save
    phone: advance war ally=rebels reward=bow
    phone: save
    handheld: advance war ally=pirates reward=ship
    sync
    phone: show
    handheld: save
    sync
    phone: show
    phone: choose war 2
    """
  with_script(war_game + lines, () => {
    expect printed(run_command("script")).ends_with("""
          2) ally=pirates reward=ship (played on handheld)
          3) ally=rebels reward=bow (played on phone)
      Merged save:
        badges  -
        war     ally=pirates reward=ship
      """)
  })
}

test "two fields of each kind are printed and chosen apart" with scenarios {
  text = """
    collection badges
    collection cards
    total minutes
    total coins
    story war ally=none
    story love partner=none
    device console
    device phone
    device handheld
    console: collect badges knight
    console: add minutes 60
    console: advance war ally=crown
    console: advance love partner=ash
    phone: collect cards ace
    phone: add minutes 25
    phone: add coins 7
    phone: advance war ally=rebels
    phone: advance love partner=mira
    handheld: advance war ally=pirates
    """
  with_script(text, () => {
    output = printed(run_command("script", input: "3\n1\n"))
    expect output.contains(prompt("war", branches: 3))
    expect output.ends_with("""
      {prompt("love")}
      Merged save:
        badges   knight
        cards    ace
        minutes  85 (console 60, phone 25)
        coins    7 (phone 7)
        war      ally=rebels
        love     partner=ash
      """)
  })
}

test "an answer that isn't even text is asked for again" with scenarios {
  with_script(road_trip.utf8_lossy(), () => {
    expect printed(run_command("script", input: [0xff, '\n']))
      == "{printed(run_command("script"))}\n{prompt("war")}"
  })
}

test "a refusal is reported, and the script goes on" with scenarios {
  with_script(war_game + "phone: choose war 1\nphone: collect badges outlaw", () => {
    expect printed(run_command("script")) == """
      Line 6 was refused: no choice has been shown for that story.
      Merged save:
        badges  outlaw
        war     ally=none reward=none
      """
  })
}

test "a seed repeats a run exactly" with scenarios {
  with_script(road_trip.utf8_lossy(), () => {
    expect run_command("script --seed 7") == run_command("script --seed 7")
    expect run_command("script --seed 7") != run_command("script --seed 8")
  })
}

test "a script that can't be used prints nothing but the reason" with scenarios {
  with_script("device phone\nphone: show\ntv: save", () => {
    expect run_command("script")
      == CommandResult { exit_code: 2, stderr: "savemerge: line 3: no device is called 'tv'\n" }
    expect run_command("x")
      == CommandResult { exit_code: 2, stderr: "savemerge: \"x\": no such file or folder\n" }
  })
}

test "a damaged script is refused or runs to its end" (position: u16, new_byte: u8?) {
  var damaged = copy road_trip
  at = Int(position) % damaged.size
  if new_byte is some(byte) { damaged[at] = byte } else { damaged.truncate(at) }
  parsed = script.parse(damaged.utf8_lossy()) catch _ { return }
  var simulation = Simulation(parsed, 1)
  for line in parsed.lines {
    _ = simulation.perform(line.event) catch _ { none }
  }

  expect simulation.merge_all().contains("Merged save:")
}

const whole_game = """
  best points highest
  collection badges
  total minutes
  story war ally=none reward=none
  device console
  device phone
  device handheld

  """

fn made_up_lines(output: Str) -> List<Text> {
  output.lines().filter(line => line.starts_with("> ")).map(line => "{line[2..]}")
}

// Returns the words of each play that its device saved before it next crashed.
fn recorded(lines: [Text]) -> List<List<Text>> {
  var kept = List<List<Text>>()
  for at, line in lines {
    words: List<Text> = line.words().map(word => "{word}")
    next = lines[at..].first_where(later => {
      ["save", "choose", "crash"].any(verb => later.starts_with("{words[0]} {verb}"))
    })

    if not (next is some(ending) and ending.ends_with("crash")) { kept.push(words) }
  }

  kept
}

test "after random play, nothing saved is lost, doubled or mixed" (seed: u32) with scenarios {
  with_script(whole_game, () => {
    output = printed(run_command("script --seed {seed} --random 300"))
    plays = recorded(made_up_lines(output))
    (_, some(merged)) = output.cut_text("Merged save:") else panic("it should be printed")
    points = plays.filter(play => play[1] == "score").filter_map(play => play[3].to_int()).max()
    expect merged.contains("points   {points.map(best => "{best}") else "-"}\n")
    badges = Set.of(plays.filter(play => play[1] == "collect").map(play => play[3])).keys().sorted()
    expect merged.contains("badges   {if badges.is_empty() { "-" } else { badges.join(", ") }}\n")
    minutes = plays.filter(play => play[1] == "add").filter_map(play => play[3].to_int()).sum()
    expect merged.contains(if minutes == 0 { "minutes  0\n" } else { "minutes  {minutes} (" })

    // Random play gives a story's fields one value, so every scene that's printed has to match.
    for line in output.lines() {
      if line.cut_text("ally=") is (_, some(rest)) {
        words = rest.words().list()
        expect words[1] == "reward={words[0]}"
      }
    }

    expect not output.contains("refused")
  })
}

test "random lines can be replayed as a script" with scenarios {
  (game, expected, has_purchases) = each(
    (whole_game, "choose war, crash", false),
    (shop, "earn, spend, advance", true),
    (shop_without_goods, "earn, spend, advance", false),
  )
  with_script(game, () => {
    output = run_command("script --seed 3 --random 300").stdout
    expect expected.split_text(", ").all(action => output.contains(": {action}"))
    expect output.contains(": buy") == has_purchases
    scenarios.write_file("replay", game + made_up_lines(output).join("\n"))
    expect run_command("replay --seed 3").stdout.lines()
      == output.lines().filter(line => not line.starts_with("> "))
  })
}

test "a network line sets the conditions, and wait runs them" with scenarios {
  text = """
    total minutes
    total coins
    device console
    device phone
    network loss=0 delay=0 repeat=0
    console: add minutes 5
    console: add coins 0
    console: save
    wait 1
    phone: show
    """
  save = "  minutes  5 (console 5)\n  coins    0\n"
  with_script(text, () => {
    expect run_command("script").stdout
      == "phone:\n{save}"
        + "Synced 2 devices. Packets so far: 8 sent, 0 lost, 0 repeated.\nMerged save:\n{save}"
  })
}

test "wait runs as many rounds as it says" with scenarios {
  text = """
    total minutes
    device console
    device phone
    network loss=0 delay=0 repeat=0
    phone: offline
    console: add minutes 5
    console: save
    """
  rounds = each(0, 1, 5)

  // Each round has one offer that nobody answers, and the closing sync takes 8 packets.
  with_script("{text}\nwait {rounds}", () => {
    expect run_command("script").stdout.contains("Packets so far: {rounds + 8} sent")
  })
}

test "a game needs a device, but no fields" with scenarios {
  with_script("", () => {
    expect run_command("script")
      == CommandResult { exit_code: 2, stderr: "savemerge: no device is declared\n" }
    scenarios.write_file("script", "device phone")
    expect printed(run_command("script --random 50")).ends_with("\nMerged save:")
    expect run_command("script --random -1").exit_code == 2
  })
}

test "a paying field with a leading zero is a mistake, and nothing runs" with scenarios {
  text = """
    wallet coins 0
    story war ally=none wage=0
    pays war wage coins
    device console
    console: show
    console: advance war ally=007 wage=7
    console: advance war wage=007
    """
  with_script(text, () => {
    result = run_command("script")
    expect result.exit_code == 2 and result.stdout == ""
    expect result.stderr.starts_with("savemerge: line 7: 'wage' pays a wallet")
  })
}

const shop = """
  wallet coins 500
  wallet gems 0
  collection gear
  story war ally=none wage=0
  pays war wage coins
  device console
  device phone
  device handheld

  """

const shop_without_goods: Text = shop.replace("collection gear", "")

test "after random play, a wallet has each saved coin and one price for each item" (seed: u32)
    with scenarios {
  with_script(shop, () => {
    output = printed(run_command("script --seed {seed} --random 300"))
    expect not output.contains("refused")
    plays = recorded(made_up_lines(output))
    (_, some(merged)) = output.cut_text("Merged save:") else panic("it should be printed")
    wage = merged.words().filter_map(word => word.strip_prefix("wage=")?.to_int()).min() else -1

    // The wallets are declared in alphabetical order, so the first purchase here is the one
    // charged.
    var charged = plays
      .filter(play => play[1] == "buy")
      .sorted_by(play => (play[5], play[2], play[3].to_int() else -1))
    charged.dedup_by(play => play[5])
    for (wallet, given) in [("coins", 500 + wage), ("gems", 0)] {
      earned = given + coins_moved(plays, "earn", wallet)
      spent = coins_moved(plays, "spend", wallet) + coins_moved(charged, "buy", wallet)
      expect merged.contains(
        "{wallet.pad_end(5)}  {earned - spent} (earned {earned}, spent {spent})"
      )
    }

    expect charged.all(play => merged.words().any(word => word.trim_suffix(",") == play[5]))
  })
}

fn coins_moved(plays: [List<Text>], verb: Str, wallet: Str) -> Int {
  plays
    .filter(play => play[1] == verb and play[2] == wallet)
    .filter_map(play => play[3].to_int())
    .sum()
}

test "an import from an unknown device, or from itself, is a mistake" with scenarios {
  source = each("tablet", "phone")
  text = "total minutes\ndevice console\ndevice phone\nphone: show\nphone: import {source}\n"
  with_script(text, () => {
    result = run_command("script")
    expect result.exit_code == 2 and result.stdout == ""
    expect result.stderr.starts_with("savemerge: line 5: ")
  })
}

test "opposite choices aren't asked about again if one is behind the other" with scenarios {
  text = """
    story q at=start
    device console
    device phone
    device handheld
    network loss=0 delay=0 repeat=0
    console: advance q at=cave
    console: advance q at=lair
    console: save
    phone: advance q at=cave
    phone: save
    handheld: advance q at=lair
    handheld: save
    phone: import handheld
    handheld: advance q at=road
    handheld: advance q at=cave
    handheld: save
    console: import handheld
    console: show
    phone: show
    console: choose q 1
    phone: choose q 1
    """
  expect_output(text, """
    console:
      q  has diverged:
        1) at=lair (played on console)
        2) at=cave (played on handheld)
    phone:
      q  has diverged:
        1) at=cave (played on phone)
        2) at=lair (played on handheld)
    Synced 3 devices. Packets so far: 36 sent, 0 lost, 0 repeated.
    Merged save:
      q  at=lair
    """)
}

test "rivals are listed by character code, one field after another" with scenarios {
  (first, second) = each(
    ("ally=Zoo reward=z", "ally=apple reward=a"),
    ("ally=a reward=z", "ally=a! reward=a"),
    ("ally=a reward=bz", "ally=ab reward=a"),
    ("ally=a reward=z", "ally=a reward=é"),
  )
  lines = "console: advance war {second}\nphone: advance war {first}"
  with_script(war_game + lines, () => {
    expect printed(run_command("script"))
      .contains("1) {first} (played on phone)\n    2) {second} (played on console)")
  })
}

test "an event after a comment that ends in a carriage return is played" with scenarios {
  expect_output(
    "total t\ndevice a\n# note\ra: add t 5\na: add t 1\n",
    """
      Synced 1 device. Packets so far: 0 sent, 0 lost, 0 repeated.
      Merged save:
        t  6 (a 6)
      """,
  )
}

test "a refusal counts lines of all three endings" with scenarios {
  text = "# my game\rwallet gold 10\rdevice a\r\r\na: spend gold 4 # a potion\n\ra: spend gold 7\r"
  expect_output(text, """
    Line 7 was refused: that wallet doesn't hold enough.
    Synced 1 device. Packets so far: 0 sent, 0 lost, 0 repeated.
    Merged save:
      gold  6 (earned 10, spent 4)
    """)
}

test "the longest wait ends once there's nothing to send" with scenarios {
  text = """
    total t
    device a
    device b
    a: add t 5
    a: save
    wait 9223372036854775807
    b: show
    b: add t 7
    b: save
    wait 9223372036854775807
    a: show
    """
  expect_output(text, """
    b:
      t  5 (a 5)
    a:
      t  12 (a 5, b 7)
    Synced 2 devices. Packets so far: 21 sent, 5 lost, 1 repeated.
    Merged save:
      t  12 (a 5, b 7)
    """)
}

test "offers to an offline device are sent in every round of a wait" with scenarios {
  text = """
    total t
    device a
    device b
    b: offline
    a: add t 5
    a: save
    wait 1000
    """
  expect_output(text, """
    Synced 2 devices. Packets so far: 1013 sent, 291 lost, 175 repeated.
    Merged save:
      t  5 (a 5)
    """)
}

fn joined_by(count: Size, separator: Str, part: fn(Int) -> Text) -> Text {
  List.filled_by(count, part).join(separator)
}

test "a story of 100 fields takes 4,000 steps" with scenarios {
  opening = joined_by(100, " ", at => "f{at}=0")
  steps = joined_by(4000, "\n", step => "a: advance q f{step % 100}={step + 1}")
  expect_output(
    "story q {opening}\ndevice a\n{steps}\n",
    """
      Synced 1 device. Packets so far: 0 sent, 0 lost, 0 repeated.
      Merged save:
        q  {joined_by(100, " ", at => "f{at}={3901 + at}")}
      """,
  )
}

test "of 1,200 flags, the first 300 are behind the first 1,199" with scenarios {
  text = """
    story q {joined_by(1200, " ", at => "f{at}=0")}
    device console
    device phone
    {joined_by(1199, "\n", at => "console: advance q f{at}=1")}
    console: save
    {joined_by(300, "\n", at => "phone: advance q f{at}=1")}
    phone: save
    """
  expect_output(text, """
    Synced 2 devices. Packets so far: 21 sent, 3 lost, 4 repeated.
    Merged save:
      q  {joined_by(1199, " ", at => "f{at}=1")} f1199=0
    """)
}
