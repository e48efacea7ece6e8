// These tests run the real main on a simulated machine.
import server/scenarios { run_command }

fn visit(input: Str, arguments: Str = "--village 1") -> Text {
  var output = ""
  scenarios.run(main, autostart: false, () => {
    result = run_command(arguments, input: input)
    expect result.exit_code == 0 and result.stderr == ""
    output = result.stdout
  })

  output
}

test "a count, a zero and a puzzle each sound different" with scenarios {
  output = visit("how many households left\nhow many people died in 1956\nhow many dragons\n")
  expect output.contains("""
    Dong. Dong. Dong. Dong. The count is 4.

    "Four households left because of the dam.
    """)
  expect output.count("The count is 0.") == 1
  expect output.contains("""
    A dull clank comes up from below. The bell has not understood.

    "It lost you at 'dragons'.
    """)
}

test "a village's number brings back the same village" with scenarios {
  var first = ""
  scenarios.run(main, autostart: false, () => {
    first = run_command("", input: "how many people\n").stdout
    number = first.words().last() else panic("no output")
    expect run_command("--village {number.trim_suffix(".")}", input: "how many people\n").stdout
      == first
  })
}

test "lines fit the page, and nothing is read after quit" with scenarios {
  output = visit("help\n\nNames\n QUIT \nhow many people\n")
  expect output.lines().all(line => line.size <= 78)
  expect output.count("you copied these names") == 2
  expect output.count("The count is") == 1  // for the boatman's own question
}

test "a wrong option is refused" with scenarios {
  scenarios.run(main, autostart: false, () => {
    expect run_command(each("--village x", "--village -1", "extra")).exit_code == 2
  })
}
