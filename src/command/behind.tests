// Which branches are only behind another, and which are rivals.
import server/scenarios { run_command }
import ../main { expect_output, printed, prompt, war_game, with_script }

test "nothing is asked if one device just got further, or both did the same" with scenarios {
  lines = """
    console: advance war ally=crown
    phone: advance war ally=crown
    handheld: advance war ally=crown
    handheld: advance war reward=sword
    """
  with_script(war_game + lines, () => {
    expect printed(run_command("script"))
      == "Merged save:\n  badges  -\n  war     ally=crown reward=sword"
  })
}

test "one step is behind two that set the same fields and played on" with scenarios {
  text = """
    story war chapter=1 ally=none reward=none
    device console
    device phone
    phone: advance war ally=crown reward=sword
    console: advance war ally=crown
    console: advance war reward=sword
    console: advance war chapter=2
    """
  expected = """
    Synced 2 devices. Packets so far: 21 sent, 3 lost, 4 repeated.
    Merged save:
      war  chapter=2 ally=crown reward=sword
    """
  expect_output(text, expected)
}

test "the same errands in another order are no rival, and don't hold up a step" with scenarios {
  text = """
    collection achievements
    total minutes
    story war chapter=1 key=no map=no
    device console
    device phone
    console: advance war key=yes
    console: advance war map=yes
    console: advance war chapter=2
    console: add minutes 50
    console: save
    phone: advance war map=yes
    phone: advance war key=yes
    phone: collect achievements explorer
    phone: add minutes 20
    phone: save
    sync
    phone: show
    phone: advance war chapter=3
    """
  expected = """
    phone:
      achievements  explorer
      minutes       70 (console 50, phone 20)
      war           chapter=2 key=yes map=yes
    Synced 2 devices. Packets so far: 46 sent, 11 lost, 8 repeated.
    Merged save:
      achievements  explorer
      minutes       70 (console 50, phone 20)
      war           chapter=3 key=yes map=yes
    """
  expect_output(text, expected)
}

test "a branch is no rival if it's behind one that's behind a third" with scenarios {
  text = """
    story quest at=start
    device console
    device phone
    device handheld
    handheld: advance quest at=cave
    handheld: save
    phone: advance quest at=wood
    phone: advance quest at=cave
    phone: advance quest at=lair
    phone: save
    console: advance quest at=field
    console: advance quest at=tower
    console: advance quest at=lair
    console: advance quest at=hoard
    console: save
    """
  expected = """
    Synced 3 devices. Packets so far: 64 sent, 19 lost, 5 repeated.
    Merged save:
      quest  at=hoard
    """
  expect_output(text, expected)
}

test "a branch that took more steps to a scene is still a rival" with scenarios {
  text = """
    story quest at=start
    device console
    device phone
    console: advance quest at=lair
    console: advance quest at=hoard
    console: advance quest at=home
    console: save
    phone: advance quest at=cave
    phone: advance quest at=lair
    phone: save
    """
  expected = """
    Synced 2 devices. Packets so far: 21 sent, 3 lost, 4 repeated.
    Merged save:
      quest  has diverged:
        1) at=lair (played on phone)
        2) at=home (played on console)
    {prompt("quest")}
    """
  expect_output(text, expected)
}

test "going back to a scene that both devices passed is asked about" with scenarios {
  text = """
    story quest at=start
    device console
    device phone
    console: advance quest at=cave
    console: advance quest at=lair
    console: save
    sync
    phone: advance quest at=cave
    phone: save
    console: advance quest at=hoard
    console: advance quest at=home
    console: advance quest at=feast
    console: save
    """
  expected = """
    Synced 2 devices. Packets so far: 43 sent, 18 lost, 3 repeated.
    Merged save:
      quest  has diverged:
        1) at=cave (played on phone)
        2) at=feast (played on console)
    {prompt("quest")}
    Synced 2 devices. Packets so far: 53 sent, 22 lost, 4 repeated.
    Merged save:
      quest  at=cave
    """
  expect_output(text, expected, input: "1\n")
}

// The handheld only took the console's first step, so its save is an earlier point on that route.
test "nothing is asked about a point on either of two routes that met" with scenarios {
  phone_route = each("cave", "wood", "cave moat bridge")
  going_on = each(
    "console: advance quest at=hoard",
    "laptop: advance quest at=zoo\nlaptop: save\nsync\nconsole: show\nconsole: choose quest 1",
  )
  text = """
    story quest at=gate
    device console
    device phone
    device handheld
    device laptop
    handheld: offline
    laptop: offline
    handheld: advance quest at=tower
    console: advance quest at=tower
    console: advance quest at=lair
    console: save
    {phone_route.words().map(place => "phone: advance quest at={place}").join("\n")}
    phone: advance quest at=lair
    phone: save
    sync
    laptop: online
    {going_on}
    """
  with_script(text, () => {
    ending = if going_on.contains("choose") { "lair" } else { "hoard" }
    expect printed(run_command("script")).ends_with("Merged save:\n  quest  at={ending}")
  })
}

test "a device that only repeated the steps after two routes met is no rival" with scenarios {
  text = """
    story quest at=start
    device console
    device phone
    device handheld
    handheld: offline
    console: advance quest at=tower
    console: advance quest at=lair
    console: save
    phone: advance quest at={each("cave", "wood")}
    phone: advance quest at=lair
    phone: save
    sync
    console: advance quest at=hoard
    console: advance quest at=home
    console: save
    handheld: advance quest at=tower
    handheld: advance quest at=lair
    handheld: advance quest at=hoard
    handheld: save
    """
  expected = """
    Synced 3 devices. Packets so far: 140 sent, 37 lost, 21 repeated.
    Merged save:
      quest  at=home
    """
  expect_output(text, expected)
}

test "a device that repeated the steps after two routes met, and went further, leads"
    with scenarios {
  text = """
    story quest at=start
    device console
    device phone
    device handheld
    handheld: offline
    console: advance quest at=tower
    console: advance quest at=lair
    console: save
    phone: advance quest at=cave
    phone: advance quest at=lair
    phone: save
    sync
    console: advance quest at=hoard
    console: save
    handheld: advance quest at=tower
    handheld: advance quest at=lair
    handheld: advance quest at=hoard
    handheld: advance quest at=home
    handheld: save
    """
  expected = """
    Synced 3 devices. Packets so far: 140 sent, 37 lost, 21 repeated.
    Merged save:
      quest  at=home
    """
  expect_output(text, expected)
}
