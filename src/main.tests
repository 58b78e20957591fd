// These tests run the real main on a simulated machine.
import server/scenarios { CommandResult, run_command }

pub const road_trip: [u8] = embed "../examples/road-trip.txt"

pub const war_game = """
  collection badges
  story war ally=none reward=none
  device console
  device phone
  device handheld

  """

// Runs `scene` on a machine whose file "script" holds `text`.
pub fn with_script(text: Str, scene: fn()) {
  scenarios.run(main, autostart: false, files: [("script", text)], scene)
}

// The script has to print just this, with the packet counts of the default seed.
pub fn expect_output(text: Str, expected: Str, input: Str = "") {
  with_script(text, () => {
    expect run_command("script", input: input)
      == CommandResult { exit_code: 0, stdout: "{expected}\n" }
  })
}

// Leaves out the packet counts, which are all that the seed should change.
pub fn printed(result: CommandResult) -> Text {
  expect result.exit_code == 0 and result.stderr == ""
  result.stdout.lines().filter(line => not line.starts_with("Synced ")).join("\n")
}

pub fn prompt(story: Str, branches: Int = 2) -> Text {
  "Which branch of {story} do you keep? "
    + "Type 1 to {branches}, or just Enter to keep them all for now."
}

test "the example merges alike, whatever the network does" (seed: u32) with scenarios {
  with_script(road_trip.utf8_lossy(), () => {
    expect printed(run_command("script --seed {seed}", input: "2\n")) == """
      Merged save:
        high_score    9100
        fastest_lap   58
        achievements  knighted, outlaw
        minutes       115 (console 90, phone 25)
        war           has diverged:
          1) chapter=3 ally=crown reward=greatsword (played on console)
          2) chapter=3 ally=rebels reward=longbow (played on phone)
        romance       partner=mira
      {prompt("war")}
      Merged save:
        high_score    9100
        fastest_lap   58
        achievements  knighted, outlaw
        minutes       115 (console 90, phone 25)
        war           chapter=3 ally=rebels reward=longbow
        romance       partner=mira
      """
  })
}

test "a refusal is reported, and the script goes on" with scenarios {
  with_script(war_game + "phone: choose war 1\nphone: collect badges outlaw", () => {
    expect printed(run_command("script")) == """
      Line 6 was refused: no choice has been shown for that story.
      Merged save:
        badges  outlaw
        war     ally=none reward=none
      """
  })
}

test "a seed repeats a run exactly" with scenarios {
  with_script(road_trip.utf8_lossy(), () => {
    expect run_command("script --seed 7") == run_command("script --seed 7")
    expect run_command("script --seed 7") != run_command("script --seed 8")
  })
}

test "a script that can't be used prints nothing but the reason" with scenarios {
  with_script("device phone\nphone: show\ntv: save", () => {
    expect run_command("script")
      == CommandResult { exit_code: 2, stderr: "savemerge: line 3: no device is called 'tv'\n" }
    expect run_command("x")
      == CommandResult { exit_code: 2, stderr: "savemerge: \"x\": no such file or folder\n" }
  })
}

test "a damaged script is refused or runs to its end" (position: u16, new_byte: u8?) {
  var damaged = copy road_trip
  at = Int(position) % damaged.size
  if new_byte is some(byte) { damaged[at] = byte } else { damaged.truncate(at) }
  parsed = script.parse(damaged.utf8_lossy()) catch _ { return }
  var simulation = Simulation(parsed, 1)
  for line in parsed.lines {
    _ = simulation.perform(line.event) catch _ { none }
  }

  expect simulation.merge_all().contains("Merged save:")
}

const whole_game = """
  best points highest
  collection badges
  total minutes
  story war ally=none reward=none
  device console
  device phone
  device handheld

  """

fn made_up_lines(output: Str) -> List<Text> {
  output.lines().filter(line => line.starts_with("> ")).map(line => "{line[2..]}")
}

// Returns the words of each play that its device saved before it next crashed.
fn recorded(lines: [Text]) -> List<List<Text>> {
  var kept = List<List<Text>>()
  for at, line in lines {
    words: List<Text> = line.words().map(word => "{word}")
    next = lines[at..].first_where(later => {
      ["save", "choose", "crash"].any(verb => later.starts_with("{words[0]} {verb}"))
    })

    if not (next is some(ending) and ending.ends_with("crash")) { kept.push(words) }
  }

  kept
}

test "after random play, nothing saved is lost, doubled or mixed" (seed: u32) with scenarios {
  with_script(whole_game, () => {
    output = printed(run_command("script --seed {seed} --random 300"))
    plays = recorded(made_up_lines(output))
    (_, some(merged)) = output.cut_text("Merged save:") else panic("it should be printed")
    points = plays.filter(play => play[1] == "score").filter_map(play => play[3].to_int()).max()
    expect merged.contains("points   {points.map(best => "{best}") else "-"}\n")
    badges = Set.of(plays.filter(play => play[1] == "collect").map(play => play[3])).keys().sorted()
    expect merged.contains("badges   {if badges.is_empty() { "-" } else { badges.join(", ") }}\n")
    minutes = plays.filter(play => play[1] == "add").filter_map(play => play[3].to_int()).sum()
    expect merged.contains(if minutes == 0 { "minutes  0\n" } else { "minutes  {minutes} (" })

    // Random play gives a story's fields one value, so every scene that's printed has to match.
    for line in output.lines() {
      if line.cut_text("ally=") is (_, some(rest)) {
        words = rest.words().list()
        expect words[1] == "reward={words[0]}"
      }
    }

    expect not output.contains("refused")
  })
}

test "random lines can be replayed as a script" with scenarios {
  (game, expected, has_purchases) = each(
    (whole_game, "choose war, crash", false),
    (shop, "earn, spend, advance", true),
    (shop_without_goods, "earn, spend, advance", false),
  )
  with_script(game, () => {
    output = run_command("script --seed 3 --random 300").stdout
    expect expected.split_text(", ").all(action => output.contains(": {action}"))
    expect output.contains(": buy") == has_purchases
    scenarios.write_file("replay", game + made_up_lines(output).join("\n"))
    expect run_command("replay --seed 3").stdout.lines()
      == output.lines().filter(line => not line.starts_with("> "))
  })
}

test "a network line sets the conditions, and wait runs them" with scenarios {
  text = """
    total minutes
    total coins
    device console
    device phone
    network loss=0 delay=0 repeat=0
    console: add minutes 5
    console: add coins 0
    console: save
    wait 1
    phone: show
    """
  save = "  minutes  5 (console 5)\n  coins    0\n"
  with_script(text, () => {
    expect run_command("script").stdout
      == "phone:\n{save}"
        + "Synced 2 devices. Packets so far: 8 sent, 0 lost, 0 repeated.\nMerged save:\n{save}"
  })
}

test "wait runs as many rounds as it says" with scenarios {
  text = """
    total minutes
    device console
    device phone
    network loss=0 delay=0 repeat=0
    phone: offline
    console: add minutes 5
    console: save
    """
  rounds = each(0, 1, 5)

  // Each round has one offer that nobody answers, and the closing sync takes 8 packets.
  with_script("{text}\nwait {rounds}", () => {
    expect run_command("script").stdout.contains("Packets so far: {rounds + 8} sent")
  })
}

test "a game needs a device, but no fields" with scenarios {
  with_script("", () => {
    expect run_command("script")
      == CommandResult { exit_code: 2, stderr: "savemerge: no device is declared\n" }
    scenarios.write_file("script", "device phone")
    expect printed(run_command("script --random 50")).ends_with("\nMerged save:")
    expect run_command("script --random -1").exit_code == 2
  })
}

test "a paying field with a leading zero is a mistake, and nothing runs" with scenarios {
  text = """
    wallet coins 0
    story war ally=none wage=0
    pays war wage coins
    device console
    console: show
    console: advance war ally=007 wage=7
    console: advance war wage=007
    """
  with_script(text, () => {
    result = run_command("script")
    expect result.exit_code == 2 and result.stdout == ""
    expect result.stderr.starts_with("savemerge: line 7: 'wage' pays a wallet")
  })
}

const shop = """
  wallet coins 500
  wallet gems 0
  collection gear
  story war ally=none wage=0
  pays war wage coins
  device console
  device phone
  device handheld

  """

const shop_without_goods: Text = shop.replace("collection gear", "")

test "after random play, a wallet has each saved coin and one price for each item" (seed: u32)
    with scenarios {
  with_script(shop, () => {
    output = printed(run_command("script --seed {seed} --random 300"))
    expect not output.contains("refused")
    plays = recorded(made_up_lines(output))
    (_, some(merged)) = output.cut_text("Merged save:") else panic("it should be printed")
    wage = merged.words().filter_map(word => word.strip_prefix("wage=")?.to_int()).min() else -1

    // The wallets are declared in alphabetical order, so the first purchase here is the one
    // charged.
    var charged = plays
      .filter(play => play[1] == "buy")
      .sorted_by(play => (play[5], play[2], play[3].to_int() else -1))
    charged.dedup_by(play => play[5])
    for (wallet, given) in [("coins", 500 + wage), ("gems", 0)] {
      earned = given + coins_moved(plays, "earn", wallet)
      spent = coins_moved(plays, "spend", wallet) + coins_moved(charged, "buy", wallet)
      expect merged.contains(
        "{wallet.pad_end(5)}  {earned - spent} (earned {earned}, spent {spent})"
      )
    }

    expect charged.all(play => merged.words().any(word => word.trim_suffix(",") == play[5]))
  })
}

fn coins_moved(plays: [List<Text>], verb: Str, wallet: Str) -> Int {
  plays
    .filter(play => play[1] == verb and play[2] == wallet)
    .filter_map(play => play[3].to_int())
    .sum()
}

test "an import from an unknown device, or from itself, is a mistake" with scenarios {
  source = each("tablet", "phone")
  text = "total minutes\ndevice console\ndevice phone\nphone: show\nphone: import {source}\n"
  with_script(text, () => {
    result = run_command("script")
    expect result.exit_code == 2 and result.stdout == ""
    expect result.stderr.starts_with("savemerge: line 5: ")
  })
}

test "an event after a comment that ends in a carriage return is played" with scenarios {
  expect_output(
    "total t\ndevice a\n# note\ra: add t 5\na: add t 1\n",
    """
      Synced 1 device. Packets so far: 0 sent, 0 lost, 0 repeated.
      Merged save:
        t  6 (a 6)
      """,
  )
}

test "a refusal counts lines of all three endings" with scenarios {
  text = "# my game\rwallet gold 10\rdevice a\r\r\na: spend gold 4 # a potion\n\ra: spend gold 7\r"
  expect_output(text, """
    Line 7 was refused: that wallet doesn't hold enough.
    Synced 1 device. Packets so far: 0 sent, 0 lost, 0 repeated.
    Merged save:
      gold  6 (earned 10, spent 4)
    """)
}

test "the longest wait ends once there's nothing to send" with scenarios {
  text = """
    total t
    device a
    device b
    a: add t 5
    a: save
    wait 9223372036854775807
    b: show
    b: add t 7
    b: save
    wait 9223372036854775807
    a: show
    """
  expect_output(text, """
    b:
      t  5 (a 5)
    a:
      t  12 (a 5, b 7)
    Synced 2 devices. Packets so far: 21 sent, 5 lost, 1 repeated.
    Merged save:
      t  12 (a 5, b 7)
    """)
}

test "offers to an offline device are sent in every round of a wait" with scenarios {
  text = """
    total t
    device a
    device b
    b: offline
    a: add t 5
    a: save
    wait 1000
    """
  expect_output(text, """
    Synced 2 devices. Packets so far: 1013 sent, 291 lost, 175 repeated.
    Merged save:
      t  5 (a 5)
    """)
}

fn joined_by(count: Size, separator: Str, part: fn(Int) -> Text) -> Text {
  List.filled_by(count, part).join(separator)
}

test "a story of 100 fields takes 4,000 steps" with scenarios {
  opening = joined_by(100, " ", at => "f{at}=0")
  steps = joined_by(4000, "\n", step => "a: advance q f{step % 100}={step + 1}")
  expect_output(
    "story q {opening}\ndevice a\n{steps}\n",
    """
      Synced 1 device. Packets so far: 0 sent, 0 lost, 0 repeated.
      Merged save:
        q  {joined_by(100, " ", at => "f{at}={3901 + at}")}
      """,
  )
}

test "of 1,200 flags, the first 300 are behind the first 1,199" with scenarios {
  text = """
    story q {joined_by(1200, " ", at => "f{at}=0")}
    device console
    device phone
    {joined_by(1199, "\n", at => "console: advance q f{at}=1")}
    console: save
    {joined_by(300, "\n", at => "phone: advance q f{at}=1")}
    phone: save
    """
  expect_output(text, """
    Synced 2 devices. Packets so far: 21 sent, 3 lost, 4 repeated.
    Merged save:
      q  {joined_by(1199, " ", at => "f{at}=1")} f1199=0
    """)
}
