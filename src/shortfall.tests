import ./description
import ./plan

fn explanation(text: Str) -> Text {
  junction = description.read(text)
  _ = plan.make(junction) catch too_short { return explain(junction, too_short) }
  "it fits"
}

test "a clearance that outlasts a stage is blamed, and not that stage" {
  expect explanation("""
    cycle 30
    pedestrian walk min-green 5 warning 6
    vehicle turn min-green 2 warning 0
    vehicle side min-green 5 warning 0
    clearance walk -> side 14
    clearance side -> walk 1
    stage one: walk
    stage two: turn
    stage three: side
    """)
    == """
      a cycle of 30 s is too short, and 31 s is the least that works

      The longest chain of requirements that have to follow one another is:
      Seconds  Line  Requirement             Then ends
            6     2  warning of walk
           14     5  clearance walk -> side
            5     4  minimum green of side   stage three
            1     6  clearance side -> walk
            5     2  minimum green of walk   stage one
           31        in all, in one cycle
      """
}

test "a movement has to reach red before its next green" {
  expect explanation("""
    cycle 10
    vehicle a min-green 2 warning 9
    vehicle b min-green 1 warning 0
    stage one min-green 3: a
    stage two: b
    """)
    == """
      a cycle of 10 s is too short, and 13 s is the least that works

      The longest chain of requirements that have to follow one another is:
      Seconds  Line  Requirement                  Then ends
            9     2  warning of a
            1     2  red before a is green again
            3     4  minimum green of stage one   stage one
           13        in all, in one cycle
      """
}

test "overlapping greens can chain through two cycles" {
  expect explanation("""
    cycle 30
    vehicle a min-green 21 warning 0
    vehicle b min-green 20 warning 0
    vehicle c min-green 20 warning 0
    stage one: a c
    stage two: a b
    stage three: b c
    """)
    == """
      a cycle of 30 s is too short, and 31 s is the least that works

      The longest chain of requirements that have to follow one another is:
      Seconds  Line  Requirement          Then ends
           20     3  minimum green of b   stage three
           21     2  minimum green of a   stage two
           20     4  minimum green of c   stage one
           61        in all, in 2 cycles
      """
}
