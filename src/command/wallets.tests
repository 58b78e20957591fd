// What a wallet holds, what a purchase is charged, and what stories pay.
import server/scenarios { run_command }
import ../main { expect_output, printed, prompt, with_script }

test "coins that were saved count once, and the opening once for the player" with scenarios {
  text = """
    wallet coins 100
    total minutes
    device console
    device phone
    console: earn coins 50
    console: spend coins 151
    console: spend coins 120
    console: add minutes 30
    console: save
    phone: earn coins 20
    phone: save
    phone: earn coins 500
    phone: spend coins 7
    phone: show
    phone: crash
    sync
    phone: show
    phone: spend coins 51
    phone: spend coins 50
    """
  expected = """
    Line 6 was refused: that wallet doesn't hold enough.
    phone (without its unsaved progress):
      coins    120 (earned 120, spent 0)
      minutes  0
    phone:
      coins    50 (earned 170, spent 120)
      minutes  30 (console 30)
    Line 18 was refused: that wallet doesn't hold enough.
    Synced 2 devices. Packets so far: 46 sent, 11 lost, 8 repeated.
    Merged save:
      coins    0 (earned 170, spent 170)
      minutes  30 (console 30)
    """
  expect_output(text, expected)
}

test "an item is charged once, at its lowest price, and lost with its price" with scenarios {
  text = """
    wallet coins 100
    collection gear
    device console
    device phone
    console: earn coins 10
    console: buy coins 60 gear sword
    console: buy coins 60 gear sword
    console: collect gear cape
    console: buy coins 5 gear cape
    console: save
    console: buy coins 30 gear shield
    console: crash
    console: show
    phone: earn coins 5
    phone: buy coins 45 gear sword
    phone: buy coins 25 gear cape
    phone: buy coins 36 gear boots
    phone: save
    """
  expected = """
    Line 7 was refused: that item is already owned.
    Line 9 was refused: that item is already owned.
    console:
      coins  50 (earned 110, spent 60)
      gear   cape, sword
    Line 17 was refused: that wallet doesn't hold enough.
    Synced 2 devices. Packets so far: 21 sent, 3 lost, 4 repeated.
    Merged save:
      coins  45 (earned 115, spent 70)
      gear   cape, sword
    """
  expect_output(text, expected)
}

test "an item is charged to the first wallet declared, and sums are exact" with scenarios {
  text = """
    wallet coins 100
    wallet gems 9223372036854775807
    collection gear
    device console
    device phone
    device handheld
    console: buy gems 3 gear sword
    console: earn gems 9223372036854775807
    console: earn gems 1
    console: save
    console: show
    phone: buy coins 60 gear sword
    phone: spend gems 2
    phone: save
    handheld: buy coins 50 gear sword
    handheld: buy gems 4 gear cape
    handheld: earn gems 10
    handheld: save
    """
  expected = """
    Line 9 was refused: that total is too large to add to.
    console:
      coins  100 (earned 100, spent 0)
      gems   18446744073709551611 (earned 18446744073709551614, spent 3)
      gear   sword
    Synced 3 devices. Packets so far: 64 sent, 19 lost, 5 repeated.
    Merged save:
      coins  50 (earned 100, spent 50)
      gems   18446744073709551618 (earned 18446744073709551624, spent 6)
      gear   cape, sword
    """
  expect_output(text, expected)
}

test "coins spent twice apart leave a debt, and all that was bought" with scenarios {
  text = """
    wallet coins 100
    collection gear
    device console
    device phone
    device cloud
    phone: offline
    console: buy coins 80 gear sword
    console: spend coins 10
    console: save
    sync
    phone: buy coins 70 gear bow
    phone: spend coins 5
    phone: save
    console: offline
    phone: online
    sync
    phone: show
    phone: spend coins 1
    phone: earn coins 70
    phone: buy coins 6 gear map
    phone: buy coins 5 gear map
    """
  expected = """
    phone:
      coins  -65 (earned 100, spent 165)
      gear   bow, sword
    Line 18 was refused: that wallet doesn't hold enough.
    Line 20 was refused: that wallet doesn't hold enough.
    Synced 3 devices. Packets so far: 133 sent, 41 lost, 20 repeated.
    Merged save:
      coins  0 (earned 170, spent 170)
      gear   bow, map, sword
    """
  expect_output(text, expected)
}

test "a quest that's finished twice pays once, and a step may take pay back" with scenarios {
  text = """
    wallet coins 10
    story hunt wolf=alive bounty=0
    story heist stage=plan cut=5
    pays hunt bounty coins
    pays heist cut coins
    device console
    device phone
    console: show
    console: advance hunt wolf=slain bounty=200
    console: advance heist stage=vault cut=50
    console: save
    phone: advance hunt wolf=slain bounty=200
    phone: advance heist stage=vault cut=50
    phone: advance heist stage=away cut=300
    phone: spend coins 500
    phone: save
    sync
    console: show
    console: advance heist stage=caught cut=0
    """
  expected = """
    console:
      coins  15 (earned 15, spent 0)
      hunt   wolf=alive bounty=0
      heist  stage=plan cut=5
    console:
      coins  10 (earned 510, spent 500)
      hunt   wolf=slain bounty=200
      heist  stage=away cut=300
    Synced 2 devices. Packets so far: 46 sent, 11 lost, 8 repeated.
    Merged save:
      coins  -290 (earned 210, spent 500)
      hunt   wolf=slain bounty=200
      heist  stage=caught cut=0
    """
  expect_output(text, expected)
}

test "a diverged story pays each wallet the least, until a branch is chosen" with scenarios {
  text = """
    wallet coins 0
    wallet gems 0
    collection gear
    story war ally=none wage=0 loot=0 jewels=0
    pays war wage coins
    pays war loot coins
    pays war jewels gems
    device console
    device phone
    console: advance war ally=crown wage=500 jewels=1
    console: buy coins 400 gear horse
    console: save
    phone: advance war ally=rebels wage=100 loot=200 jewels=8
    phone: save
    """
  expected = """
    Synced 2 devices. Packets so far: 21 sent, 3 lost, 4 repeated.
    Merged save:
      coins  -100 (earned 300, spent 400)
      gems   1 (earned 1, spent 0)
      gear   horse
      war    has diverged:
        1) ally=crown wage=500 loot=0 jewels=1 (played on console)
        2) ally=rebels wage=100 loot=200 jewels=8 (played on phone)
    {prompt("war")}
    Synced 2 devices. Packets so far: 46 sent, 11 lost, 8 repeated.
    Merged save:
      coins  -100 (earned 300, spent 400)
      gems   8 (earned 8, spent 0)
      gear   horse
      war    ally=rebels wage=100 loot=200 jewels=8
    """
  expect_output(text, expected, input: "2\n")
}

test "what a rejected branch's reward bought is kept, and leaves a debt" with scenarios {
  text = """
    story war gold=0 gems=0
    collection gear
    wallet gold 0
    wallet gems 0
    pays war gold gold
    pays war gems gems
    device console
    device phone
    console: advance war gold=100
    console: buy gold 100 gear sword
    phone: advance war gems=100
    phone: buy gems 100 gear bow
    """
  with_script(text, () => {
    expect printed(run_command("script", input: "2\n")).ends_with("""
      Merged save:
        war   gold=100 gems=0
        gear  bow, sword
        gold  0 (earned 100, spent 100)
        gems  -100 (earned 0, spent 100)
      """)
  })
}

test "what stories pay is added up exactly" with scenarios {
  most = Int.max_value()
  text = """
    wallet coins {most}
    story war wage={most} loot=0
    pays war wage coins
    pays war loot coins
    device phone
    phone: advance war loot={most}
    phone: spend coins {most}
    """
  with_script(text, () => {
    expect run_command("script").stdout
      .contains("18446744073709551614 (earned 27670116110564327421, spent {most})")
  })
}

test "unsaved steps pay by their own branch" with scenarios {
  text = """
    wallet coins 0
    story war ally=none wage=0
    pays war wage coins
    device console
    device phone
    console: advance war ally=crown wage=500
    phone: advance war ally=rebels wage=100
    phone: earn coins 30
    phone: save
    sync
    console: spend coins 531
    console: spend coins 520
    console: save
    console: spend coins 1
    console: show
    console: choose war 1
    console: spend coins 4
    """
  expected = """
    Line 11 was refused: that wallet doesn't hold enough.
    Line 14 was refused: that wallet doesn't hold enough.
    console:
      coins  -390 (earned 130, spent 520)
      war    has diverged:
        1) ally=crown wage=500 (played on console)
        2) ally=rebels wage=100 (played on phone)
    Synced 2 devices. Packets so far: 31 sent, 9 lost, 0 repeated.
    Merged save:
      coins  6 (earned 530, spent 524)
      war    ally=crown wage=500
    """
  expect_output(text, expected)
}

test "a step that changes no field lets its device spend coins that were taken back"
    with scenarios {
  text = """
    story quest pay=100
    wallet gold 0
    pays quest pay gold
    device console
    device phone
    console: advance quest pay=0
    console: save
    phone: advance quest pay=100
    phone: import console
    phone: spend gold 100
    """
  with_script(text, () => {
    expect printed(run_command("script"))
      == "Merged save:\n  quest  pay=0\n  gold   -100 (earned 0, spent 100)"
  })
}
