// The lines that `--random` makes up, and the save that they have to end in.
import server/scenarios { CommandResult, run_command }
import ../main { printed, prompt, with_script }

const whole_game = """
  best points highest
  collection badges
  total minutes
  story war ally=none reward=none
  device console
  device phone
  device handheld

  """

const shop = """
  wallet coins 500
  wallet gems 0
  collection gear
  story war ally=none wage=0
  pays war wage coins
  device console
  device phone
  device handheld

  """

const shop_without_goods: Text = shop.replace("collection gear", "")

fn made_up_lines(output: Str) -> List<Text> {
  output.lines().filter(line => line.starts_with("> ")).map(line => "{line[2..]}")
}

// Returns the words of each play that its device saved before it next crashed.
fn recorded(lines: [Text]) -> List<List<Text>> {
  var kept = List<List<Text>>()
  for at, line in lines {
    words: List<Text> = line.words().map(word => "{word}")
    next = lines[at..].first_where(later => {
      ["save", "choose", "crash"].any(verb => later.starts_with("{words[0]} {verb}"))
    })

    if not (next is some(ending) and ending.ends_with("crash")) { kept.push(words) }
  }

  kept
}

fn coins_moved(plays: [List<Text>], verb: Str, wallet: Str) -> Int {
  plays
    .filter(play => play[1] == verb and play[2] == wallet)
    .filter_map(play => play[3].to_int())
    .sum()
}

test "after random play, nothing saved is lost, doubled or mixed" (seed: u32) with scenarios {
  with_script(whole_game, () => {
    output = printed(run_command("script --seed {seed} --random 300"))
    plays = recorded(made_up_lines(output))
    (_, some(merged)) = output.cut_text("Merged save:") else panic("it should be printed")
    points = plays.filter(play => play[1] == "score").filter_map(play => play[3].to_int()).max()
    expect merged.contains("points   {points.map(best => "{best}") else "-"}\n")
    badges = Set.of(plays.filter(play => play[1] == "collect").map(play => play[3])).keys().sorted()
    expect merged.contains("badges   {if badges.is_empty() { "-" } else { badges.join(", ") }}\n")
    minutes = plays.filter(play => play[1] == "add").filter_map(play => play[3].to_int()).sum()
    expect merged.contains(if minutes == 0 { "minutes  0\n" } else { "minutes  {minutes} (" })

    // Random play gives a story's fields one value, so every scene that's printed has to match.
    for line in output.lines() {
      if line.cut_text("ally=") is (_, some(rest)) {
        words = rest.words().list()
        expect words[1] == "reward={words[0]}"
      }
    }

    expect not output.contains("refused")
  })
}

test "after random play, a wallet has each saved coin and one price for each item" (seed: u32)
    with scenarios {
  with_script(shop, () => {
    output = printed(run_command("script --seed {seed} --random 300"))
    expect not output.contains("refused")
    plays = recorded(made_up_lines(output))
    (_, some(merged)) = output.cut_text("Merged save:") else panic("it should be printed")
    wage = merged.words().filter_map(word => word.strip_prefix("wage=")?.to_int()).min() else -1

    // The wallets are declared in alphabetical order, so the first purchase here is the one
    // charged.
    var charged = plays
      .filter(play => play[1] == "buy")
      .sorted_by(play => (play[5], play[2], play[3].to_int() else -1))
    charged.dedup_by(play => play[5])
    for (wallet, given) in [("coins", 500 + wage), ("gems", 0)] {
      earned = given + coins_moved(plays, "earn", wallet)
      spent = coins_moved(plays, "spend", wallet) + coins_moved(charged, "buy", wallet)
      expect merged.contains(
        "{wallet.pad_end(5)}  {earned - spent} (earned {earned}, spent {spent})"
      )
    }

    expect charged.all(play => merged.words().any(word => word.trim_suffix(",") == play[5]))
  })
}

test "random lines can be replayed as a script" with scenarios {
  (game, expected, has_purchases) = each(
    (whole_game, "choose war, crash", false),
    (shop, "earn, spend, advance", true),
    (shop_without_goods, "earn, spend, advance", false),
  )
  with_script(game, () => {
    output = run_command("script --seed 3 --random 300").stdout
    expect expected.split_text(", ").all(action => output.contains(": {action}"))
    expect output.contains(": buy") == has_purchases
    scenarios.write_file("replay", game + made_up_lines(output).join("\n"))
    expect run_command("replay --seed 3").stdout.lines()
      == output.lines().filter(line => not line.starts_with("> "))
  })
}

test "a seed always makes up the same lines" with scenarios {
  text = """
    best points highest
    collection gear
    total minutes
    story war ally=none wage=0
    wallet coins 100
    pays war wage coins
    device console
    device phone
    """
  expected = """
    > console: offline
    > console: score points 567
    > phone: offline
    > phone: add minutes 19
    > phone: save
    > phone: advance war ally=phone-151 wage=151
    > phone: score points 938
    > phone: collect gear item-13
    > phone: save
    > console: save
    > phone: crash
    > wait 3
    > console: save
    > phone: spend coins 38
    > console: save
    > console: advance war ally=console-2 wage=2
    Synced 2 devices. Packets so far: 25 sent, 6 lost, 10 repeated.
    Merged save:
      points   938
      gear     item-13
      minutes  19 (phone 19)
      war      has diverged:
        1) ally=console-2 wage=2 (played on console)
        2) ally=phone-151 wage=151 (played on phone)
      coins    64 (earned 102, spent 38)
    {prompt("war")}
    """
  with_script(text, () => {
    expect run_command("script --seed 6 --random 16")
      == CommandResult { exit_code: 0, stdout: "{expected}\n" }
  })
}
