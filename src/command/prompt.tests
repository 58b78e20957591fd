// The questions that are asked when the script has ended, and how their answers are read.
import server/scenarios { run_command }
import ../main { expect_output, printed, prompt, road_trip, with_script }

test "each story is asked about until it's answered or put off" with scenarios {
  text = """
    story war ally=none
    story love partner=none
    device console
    device phone
    console: advance war ally=crown
    console: advance love partner=ash
    phone: advance war ally=rebels
    phone: advance love partner=mira
    """
  war = """
      war   has diverged:
        1) ally=crown (played on console)
        2) ally=rebels (played on phone)
    """
  before = """
    Merged save:
    {war}
      love  has diverged:
        1) partner=ash (played on console)
        2) partner=mira (played on phone)
    """
  with_script(text, () => {
    expect printed(run_command("script")) == "{before}\n{prompt("war")}\n{prompt("love")}"
    expect printed(run_command("script", input: "\n0\n3\nash\n 1 \r\n")) == """
      {before}
      {prompt("war")}
      {"{prompt("love")}\n".repeat(4)}Merged save:
      {war}
        love  partner=ash
      """
  })
}

test "two fields of each kind are printed and chosen apart" with scenarios {
  text = """
    collection badges
    collection cards
    total minutes
    total coins
    story war ally=none
    story love partner=none
    device console
    device phone
    device handheld
    console: collect badges knight
    console: add minutes 60
    console: advance war ally=crown
    console: advance love partner=ash
    phone: collect cards ace
    phone: add minutes 25
    phone: add coins 7
    phone: advance war ally=rebels
    phone: advance love partner=mira
    handheld: advance war ally=pirates
    """
  with_script(text, () => {
    output = printed(run_command("script", input: "3\n1\n"))
    expect output.contains(prompt("war", branches: 3))
    expect output.ends_with("""
      {prompt("love")}
      Merged save:
        badges   knight
        cards    ace
        minutes  85 (console 60, phone 25)
        coins    7 (phone 7)
        war      ally=rebels
        love     partner=ash
      """)
  })
}

test "an answer that isn't even text is asked for again" with scenarios {
  with_script(road_trip.utf8_lossy(), () => {
    expect printed(run_command("script", input: [0xff, '\n']))
      == "{printed(run_command("script"))}\n{prompt("war")}"
  })
}

test "only a listed number or an empty line answers a question" with scenarios {
  text = """
    story war ally=none
    story love partner=none
    device console
    device phone
    device handheld
    console: advance war ally=crown
    console: advance love partner=ash
    phone: advance war ally=rebels
    phone: advance love partner=mira
    handheld: advance war ally=pirates
    """
  expected = """
    Synced 3 devices. Packets so far: 64 sent, 19 lost, 5 repeated.
    Merged save:
      war   has diverged:
        1) ally=crown (played on console)
        2) ally=pirates (played on handheld)
        3) ally=rebels (played on phone)
      love  has diverged:
        1) partner=ash (played on console)
        2) partner=mira (played on phone)
    {prompt("war", branches: 3)}
    {prompt("war", branches: 3)}
    {prompt("war", branches: 3)}
    {prompt("war", branches: 3)}
    {prompt("love")}
    Synced 3 devices. Packets so far: 124 sent, 34 lost, 13 repeated.
    Merged save:
      war   ally=rebels
      love  has diverged:
        1) partner=ash (played on console)
        2) partner=mira (played on phone)
    """
  expect_output(text, expected, input: "0\n4\ncrown\n 3 \r\n\n")
}

test "a lone carriage return doesn't end an answer" with scenarios {
  with_script(road_trip.utf8_lossy(), () => {
    expect printed(run_command("script", input: "1\r2\n"))
      == "{printed(run_command("script"))}\n{prompt("war")}"
  })
}
