// What the seed, `network` and `wait` do.
import server/scenarios { run_command }
import ../main { expect_output, printed, prompt, road_trip, with_script }

test "the example merges alike, whatever the network does" (seed: u32) with scenarios {
  with_script(road_trip.utf8_lossy(), () => {
    expect printed(run_command("script --seed {seed}", input: "2\n")) == """
      Merged save:
        high_score    9100
        fastest_lap   58
        achievements  knighted, outlaw
        minutes       115 (console 90, phone 25)
        war           has diverged:
          1) chapter=3 ally=crown reward=greatsword (played on console)
          2) chapter=3 ally=rebels reward=longbow (played on phone)
        romance       partner=mira
      {prompt("war")}
      Merged save:
        high_score    9100
        fastest_lap   58
        achievements  knighted, outlaw
        minutes       115 (console 90, phone 25)
        war           chapter=3 ally=rebels reward=longbow
        romance       partner=mira
      """
  })
}

test "a seed repeats a run exactly" with scenarios {
  with_script(road_trip.utf8_lossy(), () => {
    expect run_command("script --seed 7") == run_command("script --seed 7")
    expect run_command("script --seed 7") != run_command("script --seed 8")
  })
}

test "a network line sets the conditions, and wait runs them" with scenarios {
  text = """
    total minutes
    total coins
    device console
    device phone
    network loss=0 delay=0 repeat=0
    console: add minutes 5
    console: add coins 0
    console: save
    wait 1
    phone: show
    """
  save = "  minutes  5 (console 5)\n  coins    0\n"
  with_script(text, () => {
    expect run_command("script").stdout
      == "phone:\n{save}"
        + "Synced 2 devices. Packets so far: 8 sent, 0 lost, 0 repeated.\nMerged save:\n{save}"
  })
}

test "wait runs as many rounds as it says" with scenarios {
  text = """
    total minutes
    device console
    device phone
    network loss=0 delay=0 repeat=0
    phone: offline
    console: add minutes 5
    console: save
    """
  rounds = each(0, 1, 5)

  // Each round has one offer that nobody answers, and the closing sync takes 8 packets.
  with_script("{text}\nwait {rounds}", () => {
    expect run_command("script").stdout.contains("Packets so far: {rounds + 8} sent")
  })
}

test "the longest wait ends once there's nothing to send" with scenarios {
  text = """
    total t
    device a
    device b
    a: add t 5
    a: save
    wait 9223372036854775807
    b: show
    b: add t 7
    b: save
    wait 9223372036854775807
    a: show
    """
  expect_output(text, """
    b:
      t  5 (a 5)
    a:
      t  12 (a 5, b 7)
    Synced 2 devices. Packets so far: 21 sent, 5 lost, 1 repeated.
    Merged save:
      t  12 (a 5, b 7)
    """)
}

test "offers to an offline device are sent in every round of a wait" with scenarios {
  text = """
    total t
    device a
    device b
    b: offline
    a: add t 5
    a: save
    wait 1000
    """
  expect_output(text, """
    Synced 2 devices. Packets so far: 1013 sent, 291 lost, 175 repeated.
    Merged save:
      t  5 (a 5)
    """)
}
