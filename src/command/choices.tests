// How rivals are listed, and what a `choose` line keeps and discards.
import server/scenarios { run_command }
import ../main { expect_output, printed, prompt, war_game, with_script }

test "rivals are listed by character code, one field after another" with scenarios {
  (first, second) = each(
    ("ally=Zoo reward=z", "ally=apple reward=a"),
    ("ally=a reward=z", "ally=a! reward=a"),
    ("ally=a reward=bz", "ally=ab reward=a"),
    ("ally=a reward=z", "ally=a reward=é"),
  )
  lines = "console: advance war {second}\nphone: advance war {first}"
  with_script(war_game + lines, () => {
    expect printed(run_command("script"))
      .contains("1) {first} (played on phone)\n    2) {second} (played on console)")
  })
}

test "a choice is from the list that was shown last" with scenarios {
  lines = """
    console: advance war ally=crown reward=sword
    console: save
    phone: advance war ally=rebels reward=bow
    phone: save
    handheld: advance war ally=pirates reward=ship
    sync
    phone: show
    handheld: save
    sync
    phone: show
    phone: choose war 2
    """
  with_script(war_game + lines, () => {
    expect printed(run_command("script")).ends_with("""
          2) ally=pirates reward=ship (played on handheld)
          3) ally=rebels reward=bow (played on phone)
      Merged save:
        badges  -
        war     ally=pirates reward=ship
      """)
  })
}

test "a choice keeps every badge, and a third branch that wasn't shown" with scenarios {
  lines = """
    handheld: offline
    handheld: advance war ally=pirates reward=ship
    handheld: save
    console: advance war ally=crown reward=sword
    console: collect badges knight
    console: save
    phone: advance war ally=rebels reward=bow
    phone: save
    sync
    phone: collect badges outlaw
    phone: show
    handheld: online
    sync
    phone: choose war 2
    """
  with_script(war_game + lines, () => {
    expect printed(run_command("script")) == """
      phone (without its unsaved progress):
        badges  knight
        war     has diverged:
          1) ally=crown reward=sword (played on console)
          2) ally=rebels reward=bow (played on phone)
      Merged save:
        badges  knight, outlaw
        war     has diverged:
          1) ally=pirates reward=ship (played on handheld)
          2) ally=rebels reward=bow (played on phone)
      {prompt("war")}
      """
  })
}

test "a choice remembers the chosen branch's scenes, and not the rejected one's" with scenarios {
  text = """
    story quest at=start
    device console
    device phone
    device handheld
    device tablet
    handheld: offline
    tablet: offline
    console: advance quest at=field
    console: advance quest at=keep
    console: advance quest at=throne
    console: save
    phone: advance quest at=cave
    phone: advance quest at=lair
    phone: advance quest at=hoard
    phone: save
    handheld: advance quest at=lair
    handheld: save
    tablet: advance quest at=river
    tablet: advance quest at=keep
    tablet: save
    sync
    console: show
    console: choose quest 2
    """
  expected = """
    console:
      quest  has diverged:
        1) at=hoard (played on phone)
        2) at=throne (played on console)
    Synced 4 devices. Packets so far: 220 sent, 62 lost, 46 repeated.
    Merged save:
      quest  has diverged:
        1) at=throne (played on console)
        2) at=lair (played on handheld)
    {prompt("quest")}
    """
  expect_output(text, expected)
}

test "opposite choices aren't asked about again if one is behind the other" with scenarios {
  text = """
    story q at=start
    device console
    device phone
    device handheld
    network loss=0 delay=0 repeat=0
    console: advance q at=cave
    console: advance q at=lair
    console: save
    phone: advance q at=cave
    phone: save
    handheld: advance q at=lair
    handheld: save
    phone: import handheld
    handheld: advance q at=road
    handheld: advance q at=cave
    handheld: save
    console: import handheld
    console: show
    phone: show
    console: choose q 1
    phone: choose q 1
    """
  expect_output(text, """
    console:
      q  has diverged:
        1) at=lair (played on console)
        2) at=cave (played on handheld)
    phone:
      q  has diverged:
        1) at=cave (played on phone)
        2) at=lair (played on handheld)
    Synced 3 devices. Packets so far: 36 sent, 0 lost, 0 repeated.
    Merged save:
      q  at=lair
    """)
}

test "a diverged story waits for a choice that was shown since the last crash" with scenarios {
  text = """
    story war ally=none
    device console
    device phone
    console: advance war ally=crown
    console: save
    phone: advance war ally=rebels
    phone: save
    sync
    phone: advance war ally=pirates
    phone: show
    phone: choose war 3
    phone: crash
    phone: choose war 2
    phone: show
    phone: choose war 2
    phone: advance war ally=pirates
    """
  expected = """
    Line 9 was refused: that story has diverged, so a branch has to be chosen first.
    phone:
      war  has diverged:
        1) ally=crown (played on console)
        2) ally=rebels (played on phone)
    Line 11 was refused: no branch with that number was shown.
    Line 13 was refused: no choice has been shown for that story.
    phone:
      war  has diverged:
        1) ally=crown (played on console)
        2) ally=rebels (played on phone)
    Synced 2 devices. Packets so far: 46 sent, 11 lost, 8 repeated.
    Merged save:
      war  ally=pirates
    """
  expect_output(text, expected)
}

test "a branch that arrives after the question is asked about at the end" with scenarios {
  text = """
    collection badges
    story war ally=none reward=none
    device console
    device phone
    device handheld
    handheld: offline
    handheld: advance war ally=pirates reward=ship
    handheld: collect badges sailor
    handheld: save
    console: advance war ally=crown reward=sword
    console: collect badges knight
    console: save
    phone: advance war ally=rebels reward=bow
    phone: save
    sync
    phone: show
    handheld: online
    sync
    phone: choose war 2
    """
  expected = """
    phone:
      badges  knight
      war     has diverged:
        1) ally=crown reward=sword (played on console)
        2) ally=rebels reward=bow (played on phone)
    Synced 3 devices. Packets so far: 140 sent, 39 lost, 20 repeated.
    Merged save:
      badges  knight, sailor
      war     has diverged:
        1) ally=pirates reward=ship (played on handheld)
        2) ally=rebels reward=bow (played on phone)
    {prompt("war")}
    """
  expect_output(text, expected)
}

test "two devices are asked again only where they chose differently" with scenarios {
  text = """
    story war ally=none
    story love partner=none
    device console
    device phone
    console: advance war ally=crown
    console: advance love partner=ash
    console: save
    phone: advance war ally=rebels
    phone: advance love partner=mira
    phone: save
    sync
    console: show
    phone: show
    console: choose war 2
    console: choose love 2
    phone: choose war 1
    phone: choose love 2
    """
  expected = """
    console:
      war   has diverged:
        1) ally=crown (played on console)
        2) ally=rebels (played on phone)
      love  has diverged:
        1) partner=ash (played on console)
        2) partner=mira (played on phone)
    phone:
      war   has diverged:
        1) ally=crown (played on console)
        2) ally=rebels (played on phone)
      love  has diverged:
        1) partner=ash (played on console)
        2) partner=mira (played on phone)
    Synced 2 devices. Packets so far: 42 sent, 13 lost, 5 repeated.
    Merged save:
      war   has diverged:
        1) ally=crown (played on console)
        2) ally=rebels (played on phone)
      love  partner=mira
    {prompt("war")}
    """
  expect_output(text, expected)
}
