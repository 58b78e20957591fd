// Stories with many fields. test/wide_story.sh times larger ones.
import server/scenarios
import ../main { expect_output }

fn joined_by(count: Size, separator: Str, part: fn(Int) -> Text) -> Text {
  List.filled_by(count, part).join(separator)
}

test "a story of 100 fields takes 4,000 steps" with scenarios {
  opening = joined_by(100, " ", at => "f{at}=0")
  steps = joined_by(4000, "\n", step => "a: advance q f{step % 100}={step + 1}")
  expect_output(
    "story q {opening}\ndevice a\n{steps}\n",
    """
      Synced 1 device. Packets so far: 0 sent, 0 lost, 0 repeated.
      Merged save:
        q  {joined_by(100, " ", at => "f{at}={3901 + at}")}
      """,
  )
}

test "of 1,200 flags, the first 300 are behind the first 1,199" with scenarios {
  text = """
    story q {joined_by(1200, " ", at => "f{at}=0")}
    device console
    device phone
    {joined_by(1199, "\n", at => "console: advance q f{at}=1")}
    console: save
    {joined_by(300, "\n", at => "phone: advance q f{at}=1")}
    phone: save
    """
  expect_output(text, """
    Synced 2 devices. Packets so far: 21 sent, 3 lost, 4 repeated.
    Merged save:
      q  {joined_by(1199, " ", at => "f{at}=1")} f1199=0
    """)
}
