// What an import brings, and what it leaves alone.
import server/scenarios { run_command }
import ../main { expect_output, printed, prompt, war_game, with_script }

test "an import brings every kind of field, though both devices are offline" with scenarios {
  text = """
    best high_score highest
    collection gear
    total minutes
    story war chapter=1 gold=0
    wallet coins 100
    pays war gold coins
    device console
    device phone
    network loss=0 delay=0 repeat=0
    console: offline
    phone: offline
    console: score high_score 900
    console: add minutes 40
    console: advance war chapter=2 gold=50
    console: buy coins 120 gear sword
    console: save
    phone: import console
    phone: show
    phone: buy coins 10 gear sword
    phone: spend coins 31
    phone: advance war chapter=3 gold=80
    phone: add minutes 25
    console: add minutes 5
    """
  expected = """
    phone:
      high_score  900
      gear        sword
      minutes     40 (console 40)
      war         chapter=2 gold=50
      coins       30 (earned 150, spent 120)
    Line 19 was refused: that item is already owned.
    Line 20 was refused: that wallet doesn't hold enough.
    Synced 2 devices. Packets so far: 12 sent, 0 lost, 0 repeated.
    Merged save:
      high_score  900
      gear        sword
      minutes     70 (console 45, phone 25)
      war         chapter=3 gold=80
      coins       60 (earned 180, spent 120)
    """
  expect_output(text, expected)
}

test "an import brings only what's saved at that moment" with scenarios {
  text = """
    collection gear
    total minutes
    device console
    device phone
    network loss=0 delay=0 repeat=0
    console: add minutes 40
    console: save
    console: add minutes 10
    console: collect gear shield
    phone: import console
    phone: show
    console: show
    console: save
    phone: show
    phone: import console
    phone: import console
    phone: show
    phone: add minutes 3
    console: add minutes 2
    """
  expected = """
    phone:
      gear     -
      minutes  40 (console 40)
    console (without its unsaved progress):
      gear     -
      minutes  40 (console 40)
    phone:
      gear     -
      minutes  40 (console 40)
    phone:
      gear     shield
      minutes  50 (console 50)
    Synced 2 devices. Packets so far: 12 sent, 0 lost, 0 repeated.
    Merged save:
      gear     shield
      minutes  55 (console 52, phone 3)
    """
  expect_output(text, expected)
}

test "an import survives a crash, and leaves unsaved play unsaved" with scenarios {
  text = """
    collection gear
    total minutes
    device console
    device phone
    console: add minutes 40
    console: save
    phone: add minutes 7
    phone: import console
    phone: crash
    phone: show
    console: collect gear sword
    console: save
    phone: add minutes 9
    phone: collect gear map
    phone: import console
    phone: show
    phone: save
    phone: show
    console: show
    console: add minutes 1
    """
  expected = """
    phone:
      gear     -
      minutes  40 (console 40)
    phone (without its unsaved progress):
      gear     sword
      minutes  40 (console 40)
    phone:
      gear     map, sword
      minutes  49 (console 40, phone 9)
    console:
      gear     sword
      minutes  40 (console 40)
    Synced 2 devices. Packets so far: 21 sent, 3 lost, 4 repeated.
    Merged save:
      gear     map, sword
      minutes  50 (console 41, phone 9)
    """
  expect_output(text, expected)
}

test "an import brings rivals but no question, and leaves an open one open" with scenarios {
  text = """
    total minutes
    story war ally=none reward=none
    device console
    device handheld
    device phone
    network loss=0 delay=0 repeat=0
    phone: offline
    console: advance war ally=crown reward=sword
    console: save
    handheld: advance war ally=rebels reward=bow
    handheld: save
    sync
    console: show
    phone: import console
    phone: choose war 2
    phone: show
    console: add minutes 15
    console: save
    phone: import console
    phone: choose war 2
    phone: show
    console: add minutes 5
    handheld: add minutes 8
    """
  expected = """
    console:
      minutes  0
      war      has diverged:
        1) ally=crown reward=sword (played on console)
        2) ally=rebels reward=bow (played on handheld)
    Line 15 was refused: no choice has been shown for that story.
    phone:
      minutes  0
      war      has diverged:
        1) ally=crown reward=sword (played on console)
        2) ally=rebels reward=bow (played on handheld)
    phone:
      minutes  15 (console 15)
      war      ally=rebels reward=bow
    Synced 3 devices. Packets so far: 54 sent, 0 lost, 0 repeated.
    Merged save:
      minutes  28 (console 20, handheld 8)
      war      ally=rebels reward=bow
    """
  expect_output(text, expected)
}

test "a sync passes an import on, and its minutes count once" with scenarios {
  text = """
    collection achievements
    total minutes
    device console
    device phone
    device cloud
    network loss=0 delay=0 repeat=0
    console: offline
    console: collect achievements knighted
    console: add minutes 90
    console: save
    phone: import console
    phone: add minutes 10
    phone: save
    console: add minutes 30
    console: save
    sync
    cloud: show
    console: show
    """
  expected = """
    cloud:
      achievements  knighted
      minutes       100 (console 90, phone 10)
    console:
      achievements  knighted
      minutes       120 (console 120)
    Synced 3 devices. Packets so far: 45 sent, 0 lost, 0 repeated.
    Merged save:
      achievements  knighted
      minutes       130 (console 120, phone 10)
    """
  expect_output(text, expected)
}

test "a save can be imported, played on and imported back" with scenarios {
  text = """
    total minutes
    story quest at=start
    wallet coins 50
    device console
    device phone
    network loss=0 delay=0 repeat=0
    console: advance quest at=cave
    console: add minutes 20
    console: earn coins 30
    console: save
    phone: import console
    phone: advance quest at=lair
    phone: add minutes 15
    phone: spend coins 70
    phone: save
    console: import phone
    console: show
    console: advance quest at=hoard
    console: add minutes 5
    phone: earn coins 4
    """
  expected = """
    console:
      minutes  35 (console 20, phone 15)
      quest    at=lair
      coins    10 (earned 80, spent 70)
    Synced 2 devices. Packets so far: 12 sent, 0 lost, 0 repeated.
    Merged save:
      minutes  40 (console 25, phone 15)
      quest    at=hoard
      coins    14 (earned 84, spent 70)
    """
  expect_output(text, expected)
}

// A copy would break the rules in NOTES.md here.
test "an import loses nothing that only its own device had saved" with scenarios {
  text = """
    best points highest
    collection gear
    total minutes
    story war ally=none
    wallet coins 100
    device console
    device phone
    console: score points 500
    console: add minutes 40
    console: buy coins 30 gear sword
    console: advance war ally=crown
    console: save
    phone: score points 900
    phone: add minutes 25
    phone: earn coins 5
    phone: buy coins 20 gear sword
    phone: collect gear map
    phone: advance war ally=rebels
    phone: save
    phone: import console
    phone: show
    console: show
    """
  both = """
      points   900
      gear     map, sword
      minutes  65 (console 40, phone 25)
      war      has diverged:
        1) ally=crown (played on console)
        2) ally=rebels (played on phone)
      coins    85 (earned 105, spent 20)
    """
  with_script(text, () => {
    expect printed(run_command("script")) == """
      phone:
      {both}
      console:
        points   500
        gear     sword
        minutes  40 (console 40)
        war      ally=crown
        coins    70 (earned 100, spent 30)
      Merged save:
      {both}
      {prompt("war")}
      """
  })
}

test "an import onto a device with a branch of its own keeps both" with scenarios {
  text = """
    story q at=start
    total t
    device console
    device phone
    console: advance q at=cave
    console: advance q at=lair
    console: add t 30
    console: save
    phone: advance q at=road
    phone: add t 5
    phone: save
    phone: import console
    phone: show
    """
  expect_output(text, """
    phone:
      q  has diverged:
        1) at=lair (played on console)
        2) at=road (played on phone)
      t  35 (console 30, phone 5)
    Synced 2 devices. Packets so far: 11 sent, 2 lost, 2 repeated.
    Merged save:
      q  has diverged:
        1) at=lair (played on console)
        2) at=road (played on phone)
      t  35 (console 30, phone 5)
    {prompt("q")}
    """)
}

test "importing an older save doesn't undo a choice" with scenarios {
  lines = """
    console: advance war ally=crown
    console: save
    phone: advance war ally=rebels
    phone: save
    console: import phone
    phone: import console
    phone: show
    phone: choose war 2
    phone: import console
    phone: show
    """
  with_script(war_game + lines, () => {
    chosen = "  badges  -\n  war     ally=rebels reward=none"
    expect printed(run_command("script")).ends_with("phone:\n{chosen}\nMerged save:\n{chosen}")
  })
}
