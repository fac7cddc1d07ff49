// These tests run the real main on a simulated machine. They're grouped by the option that they're
// about.
import server/scenarios { CommandResult, run_command, start_command, write_file }

fn with_tool(scene: fn()) { scenarios.run(main, autostart: false, scene) }

// Only a program can read options that name a file, so this runs one that only compares them.
fn expect_scenario(options: Str, expected: Scenario) {
  scenarios.run(
    () => {
      expect (cli.read<Options>("intake").scenario() catch _ { return 2 }) == expected
      0
    },
    autostart: false,
    () => { expect run_command(options) == CommandResult {} },
  )
}

fn expect_receipts(options: Str, lines: [Str], receipts: [Str], exit_code: u8 = 0) {
  with_tool(() => {
    ran = run_command("--intake - --receipts {options}", lines.join("\n") + "\n")
    expect ran.exit_code == exit_code and ran.stdout == receipts.join("\n") + "\n"
  })
}

// Tests of reading the options.

test "every option reaches its own part of the scenario" with scenarios {
  words = """
    --nodes 7 --buckets-per-node 3 --turns 5 --batch-size 6 --turn-interval 8 --timeout 9
    --senders 10 --filings 11 --gap 12 --max-delay 13 --loss 14 --cut 0 15 16 --cut 2 17 18
    --fault 1=steal --fault 4=silent --seed -19 --max-ticks 20 --rest 3 21 22 --rest 5 0 23
    """.words()
    .list()

  outages: List<Outage> = [
    Outage { node: 0, from: 15, until: 16 },
    Outage { node: 2, from: 17, until: 18 },
  ]

  expect_scenario(words.join(" "), Scenario {
    cluster: Cluster {
      nodes: 7,
      buckets_per_node: 3,
      turns: 5,
      batch_size: 6,
      turn_interval: 8,
      timeout: 9,
      rests: Frozen.of([
        Rest { node: 3, from: 21, until: 22 },
        Rest { node: 5, from: 0, until: 23 },
      ]),
    },
    source: :drawn(Workload { senders: 10, filings: 11, gap: 12 }),
    conditions: Conditions { max_delay: 13, loss: 14, outages },
    faults: Map.of_pairs([(NodeId(1), Fault.steal), (NodeId(4), Fault.silent)]),
    seed: -19,
    max_ticks: 20,
  })
}

// The other modules' tests start from the default Scenario.
test "the options' defaults are the scenario's" with scenarios {
  (options, expected) = each(
    ("", Scenario {}),
    ("--retry 21", Scenario {}),
    ("--intake -", Scenario { source: :replayed(Intake { lines: [], retry: 200 }) }),
    ("--intake - --retry 21", Scenario { source: :replayed(Intake { lines: [], retry: 21 }) }),
  )

  expect_scenario(options, expected)
}

test "a scenario that makes no sense is refused" with scenarios {
  (options, message) = each(
    ("--fault 4=ignore", "--fault: the nodes are 0 to 3"),
    ("--fault 1=ignore --fault 1=repeat", "--fault: node 1 is named twice"),
    ("--fault 1=ignore --fault 2=repeat", "--fault: 2 faulty nodes need a cluster of at least 7"),
    ("--nodes 6 --fault 1=silent --fault 4=forge", "2 faulty nodes need a cluster of at least 7"),
    ("--fault 1=sulk", "--fault has to be one of"),
    ("--cut 4 0 10", "--cut: the nodes are 0 to 3"),
    ("--cut 1 10 10", "--cut: UNTIL has to be after FROM"),
    ("--rest 4 0 10", "--rest: the nodes are 0 to 3"),
    ("--rest 1 5 5", "--rest: UNTIL has to be after FROM"),
    ("--rest 1 5 4", "--rest: UNTIL has to be after FROM"),
    ("--rest 100 0 10", "--rest"),
    ("--rest 1 -1 10", "--rest"),
    ("--rest 1 0 1000000001", "--rest"),
    ("--rest 1 0", "--rest"),
    ("--nodes 3", "--nodes"),
    ("--loss 100", "--loss"),
    ("--intake - --filings 24", "--intake can't be used with"),
    ("--intake - --senders 3", "--intake can't be used with"),
    ("--intake - --gap 3", "--intake can't be used with"),
    ("--intake - --retry 0", "--retry"),
    ("--intake - --retry 1000001", "--retry"),
    ("--receipts", "--receipts needs --intake"),
    ("--intake missing.txt", "missing.txt"),
    ("--intake .", "folder"),
  )

  with_tool(() => {
    ran = run_command(options)
    expect ran.exit_code == 2 and ran.stdout == "" and ran.stderr.contains(message)
  })
}

test "of two mistakes in the options, the same one is named whichever is given first"
    with scenarios {
  (named, other, message) = each(
    ("--rest 4 0 1", "--intake - --gap 3", "--rest: the nodes"),
    ("--intake - --gap 3", "--cut 4 0 1", "--intake can't be used with"),
    ("--cut 4 0 1", "--fault 4=ignore", "--cut: the nodes"),
    ("--fault 4=ignore", "--receipts", "--fault: the nodes"),
    ("--fault 4=ignore", "--intake - --intake -", "--fault: the nodes"),
    ("--intake missing.txt", "--intake missing.txt", "--intake can only be given once"),
  )

  with_tool(() => {
    ran = run_command(each("{named} {other}", "{other} {named}"))
    expect ran.exit_code == 2 and ran.stderr.contains(message)
  })
}

test "the help is printed whole, and a bad option gets one line that points to it" with scenarios {
  with_tool(() => {
    help = run_command("--help")
    expect help.exit_code == 0 and help.stderr == ""
    expect help.stdout.starts_with("usage: intake [options]\nSimulates a patent office's")
    expect help.stdout.ends_with("\n  -h, --help\n")

    (options, stderr) = each(
      ("--nodes 3", "intake: --nodes must be 4 to 100 (see --help)\n"),
      ("--cut 4 0 1", "intake: --cut: the nodes are 0 to 3 (see --help)\n"),
      ("--bogus", "intake: unknown option --bogus (see --help)\n"),
    )

    expect run_command(options) == CommandResult { exit_code: 2, stderr }
  })
}

// Tests of --filings, --seed, --max-ticks and the output.

test "a seed repeats a run, and another seed changes it" with scenarios {
  with_tool(() => {
    options = "--nodes 7 --fault 1=repeat --fault 4=ignore --loss 20 --cut 0 50 200"
    first = run_command("{options} --seed 5")
    expect first.exit_code == 0 and first.stdout.contains("Registered 24 of 24 filings")
    expect first.stdout.contains("is a repeat")
    expect run_command("{options} --seed 5") == first
    expect run_command("{options} --seed 6").stdout.lines()[1..] != first.stdout.lines()[1..]
  })
}

test "a run with no filings ends at once" with scenarios {
  with_tool(() => {
    ran = run_command("--filings 0")
    expect ran.exit_code == 0 and ran.stdout.contains("Registered 0 of 0 filings in 0 ticks.")
  })
}

test "a run that's out of time lists what's still waiting, and exits with 1" with scenarios {
  with_tool(() => {
    ran = run_command("--fault 0=silent --max-ticks 4")
    expect ran.exit_code == 1
    expect ran.stderr == "intake: gave up at tick 4, before every honest node had every filing\n"
    expect ran.stdout.contains("""
      Still waiting
      filing  title              sent  wait so far
      0/1     Magnetic piano        0            4
      0/2     Reversible plough     3            1

      Registered 0 of 24 filings in 4 ticks.
      """)
  })
}

test "output that can't be written exits with 3, be it a report or the help" with scenarios {
  options = each("--filings 6", "--max-ticks 4", "--help")
  with_tool(() => {
    tool = start_command(options)
    tool.close_output()
    expect tool.wait_for_exit(1m) == 3
    expect tool.stderr().starts_with("intake: output was lost: ")
  })
}

// Tests of --fault.

const thief_report: [u8] = embed "../test/thief.out"

test "the whole report for a leader that steals" with scenarios {
  with_tool(() => {
    expect run_command("--filings 6 --gap 2 --turns 1 --fault 1=steal")
      == CommandResult { stdout: thief_report.utf8_lossy() }
  })
}

test "the whole report for an equivocator with no filings" with scenarios {
  with_tool(() => {
    expect run_command("--filings 0 --fault 1=equivocate") == CommandResult {
      stdout: """
        4 nodes, of which 1 may be faulty. 8 buckets. Seed 1.
        Node 1 tells different nodes different things.

        Registered 0 of 0 filings in 0 ticks.
        The network lost 0 of 0 messages.
        The 3 honest nodes agree on the log, the leaders and the buckets.

        """,
    }
  })
}

test "the notes say why an equivocator sits out, though none of its positions is closed"
    with scenarios {
  with_tool(() => {
    report = run_command("--filings 100 --fault 2=equivocate").stdout
    expect not report.contains("closed as empty")
    expect report.contains("sits out; stalled in period 2, according to nodes 0 1 3\n")
  })
}

test "an equivocator doesn't hold the office up" with scenarios {
  set_time_limit(120s)
  options = each(
    "--filings 2000 --timeout 600 --fault 2=equivocate --max-ticks 20000",
    "--filings 5000 --timeout 120 --fault 1=equivocate --max-ticks 18000",
    "--nodes 6 --filings 6000 --timeout 600 --fault 2=equivocate --max-ticks 37000",
    "--nodes 7 --filings 6000 --timeout 600 --fault 1=equivocate --fault 3=equivocate --max-ticks 37000",
    "--filings 300 --loss 20 --cut 0 50 400 --fault 3=equivocate --max-ticks 10000",
  )

  with_tool(() => { expect run_command(options).exit_code == 0 })
}

fn silent(nodes: [Int]) -> Text { nodes.map(node => "--fault {node}=silent").join(" ") }

test "losing a rack doesn't hold the office up, however its nodes are numbered" with scenarios {
  set_time_limit(120s)
  (options, rack) = each(
    ("--nodes 31 --max-ticks 500", silent([0, 1, 2, 3, 4, 5, 6, 7, 8, 9])),
    ("--nodes 16 --max-ticks 500", silent([14, 15, 0, 1, 2])),
    ("--nodes 31 --max-ticks 500", silent([0, 3, 6, 9, 12, 15, 18, 21, 24, 27])),
    ("--nodes 40 --max-ticks 500", silent([5, 7, 9, 11, 13, 15, 17, 19, 21, 23, 25, 27, 29])),
    ("--nodes 22 --filings 1500 --max-ticks 5200", silent([8, 9, 10, 11, 12, 13, 14])),
  )

  with_tool(() => { expect run_command("{options} {rack}").exit_code == 0 })
}

// Tests of --timeout.

test "a long timeout doesn't slow an honest cluster" with scenarios {
  with_tool(() => {
    expect run_command("--filings 2000 --timeout 600 --max-ticks 6100").exit_code == 0
  })
}

test "a network that's far slower than the timeout doesn't hold the office up" with scenarios {
  set_time_limit(120s)
  options = each("--filings 3000 --gap 30 --max-ticks 92000", "--nodes 13 --max-ticks 3000")
  with_tool(() => {
    expect run_command("--max-delay 100 --timeout 10 {options}").exit_code == 0
  })
}

// Tests of --cut.

test "a node that was cut off in period 0 has its failure forgiven in period 22" with scenarios {
  with_tool(() => {
    report = run_command("--filings 400 --cut 0 0 100").stdout
    expect report.count("forgiven") == 1
    expect report.lines().any(line => {
      line.trim().starts_with("22     0") and line.ends_with("  one failure forgiven")
    })
  })
}

test "on 23 nodes, a failure in period 0 is forgiven in period 25" with scenarios {
  set_time_limit(120s)
  with_tool(() => {
    report = run_command("--nodes 23 --turns 1 --filings 300 --cut 0 0 60").stdout
    expect report.count("forgiven") == 1
    expect report.lines().any(line => {
      line.trim().starts_with("25     0") and line.ends_with("  one failure forgiven")
    })
  })
}

test "an old outage isn't paid for forever" with scenarios {
  set_time_limit(120s)
  options = "--nodes 7 --filings 60000 --gap 1 --fault 1=steal --fault 4=steal --cut 0 0 20000"
  with_tool(() => {
    expect run_command("{options} --max-ticks 88000").exit_code == 0
  })
}

// Tests of --rest.

test "the report lists the rests after the outages, in the order given" with scenarios {
  with_tool(() => {
    rests = "--rest 3 7 1000000000 --rest 1 2 5"
    expect run_command("--nodes 7 --filings 0 {rests} --cut 1 60 120 --fault 2=ignore")
      == CommandResult {
        stdout: """
          7 nodes, of which 2 may be faulty. 14 buckets. Seed 1.
          Node 2 ignores every filing.
          Node 1 is cut off from tick 60 to 120.
          Node 3 rests from period 7 to 1000000000.
          Node 1 rests from period 2 to 5.

          Registered 0 of 0 filings in 0 ticks.
          The network lost 0 of 0 messages.
          The 6 honest nodes agree on the log, the leaders and the buckets.

          """,
      }
  })
}

test "a node's own rests count once, and one rest can begin as another ends" with scenarios {
  with_tool(() => {
    rests = "--rest 0 0 10 --rest 1 0 3 --rest 2 3 10 --rest 0 2 4"
    expect run_command("--nodes 7 --filings 0 {rests}") == CommandResult {
      stdout: """
        7 nodes, of which 2 may be faulty. 14 buckets. Seed 1.
        Node 0 rests from period 0 to 10.
        Node 1 rests from period 0 to 3.
        Node 2 rests from period 3 to 10.
        Node 0 rests from period 2 to 4.

        Registered 0 of 0 filings in 0 ticks.
        The network lost 0 of 0 messages.
        The 7 honest nodes agree on the log, the leaders and the buckets.

        """,
    }
  })
}

test "too many rests at once are refused, even in a period that the run wouldn't reach"
    with scenarios {
  (options, limit, period) = each(
    ("--filings 1000 --cut 1 500 2500 --rest 2 40 45 --rest 1 14 80", "1 of 4", 40),
    ("--nodes 5 --rest 3 70 90 --rest 1 10 80 --rest 2 25 30", "1 of 5", 25),
    (
      "--nodes 7 --filings 0 --rest 0 999999999 1000000000 --rest 1 0 1000000000 --rest 2 5 1000000000",
      "2 of 7",
      999_999_999,
    ),
  )

  with_tool(() => {
    expect run_command(options) == CommandResult {
      exit_code: 2,
      stderr: "intake: --rest: only {limit} nodes can rest at once, and more would in period {period} (see --help)\n",
    }
  })
}

test "a silent node that rests holds nothing up" with scenarios {
  expect_receipts(
    "--fault 1=silent --rest 1 0 1000 --max-ticks 60",
    ["0 0/3 all Pocket piano", "0 0/2 all Pocket plough", "0 0/0 all Pocket kettle"],
    [
      "1\t0/3\tregistered\t3\tPocket piano",
      "2\t0/2\tregistered\t2\tPocket plough",
      "3\t0/0\tregistered\t1\tPocket kettle",
    ],
  )
}

test "a node orders what it was given only in the periods in which it doesn't rest" with scenarios {
  (rests, numbers) =
    each(("--rest 1 0 2 --rest 1 1 2", [4, 3, 2, 1]), ("--rest 1 3 4 --rest 1 1 2", [3, 1, 4, 2]))

  expect_receipts(
    "{rests} --retry 1000 --max-ticks 600",
    [
      "0 0/0 1 Pocket kettle",
      "0 0/1 1 Pocket loom",
      "0 0/2 1 Pocket plough",
      "0 0/3 1 Pocket piano",
    ],
    [
      "1\t0/0\tregistered\t{numbers[0]}\tPocket kettle",
      "2\t0/1\tregistered\t{numbers[1]}\tPocket loom",
      "3\t0/2\tregistered\t{numbers[2]}\tPocket plough",
      "4\t0/3\tregistered\t{numbers[3]}\tPocket piano",
    ],
  )
}

test "a resting node orders nothing, but still registers filings and answers" with scenarios {
  expect_receipts(
    "--rest 1 0 1000 --retry 1000 --max-ticks 500",
    ["0 0/1 1 Pocket loom", "0 0/5 all Heated umbrella", "300 0/5 0,1 Silent doorbell"],
    [
      "1\t0/1\twaiting",
      "2\t0/5\tregistered\t1\tHeated umbrella",
      "3\t0/5\ttaken\t1\tHeated umbrella",
    ],
    exit_code: 1,
  )
}

test "a leader with no buckets has none in its cell" with scenarios {
  with_tool(() => {
    options = "--seed 3911 --filings 40 --gap 20 --buckets-per-node 1 --turns 1 --batch-size 20"
    ran = run_command("{options} --fault 1=silent --rest 3 1 6")
    expect ran.exit_code == 0 and ran.stdout.contains("\n     3     0  none           0\n")
  })
}

const no_buckets_report: [u8] = embed "../test/no_buckets.out"

test "the whole report for two leaders that swap their buckets, in a run that's out of time"
    with scenarios {
  with_tool(() => {
    options = "--seed 3911 --filings 40 --gap 20 --buckets-per-node 1 --turns 1 --batch-size 20"
    ran = run_command("{options} --fault 1=silent --rest 3 1 6 --max-ticks 280")
    expect ran.exit_code == 1 and ran.stderr.contains("tick 280")
    expect ran.stdout == no_buckets_report.utf8_lossy()
  })
}

const petition_report: [u8] = embed "../test/petition.out"

test "the whole report for a stall that a resting node complains of" with scenarios {
  with_tool(() => {
    options = "--seed 1604 --filings 4 --gap 50 --turns 1 --buckets-per-node 1 --turn-interval 1"
    expect run_command("{options} --fault 2=equivocate --rest 1 0 20 --loss 10")
      == CommandResult { stdout: petition_report.utf8_lossy() }
  })
}

const forgiven_report: [u8] = embed "../test/forgiven.out"

test "the whole report for a node whose rest puts off its forgiveness" with scenarios {
  with_tool(() => {
    options = "--filings 2 --gap 430 --turns 1 --buckets-per-node 1 --max-delay 1"
    expect run_command("{options} --cut 0 0 60 --rest 0 5 6")
      == CommandResult { stdout: forgiven_report.utf8_lossy() }
  })
}

// Tests of --intake.

test "a bad line exits with 2, and is named" with scenarios {
  with_tool(() => {
    input = "# Four nodes are 0 to 3.\n0 7/1 all Folding kettle\n5 7/2 0,4 Pocket loom\n"
    expect run_command(each("--intake -", "--intake - --receipts"), input) == CommandResult {
      exit_code: 2,
      stderr: "intake: line 3: NODES has a node that isn't in the cluster\n",
    }

    expect run_command("--intake - --nodes 5", input).exit_code == 0
  })
}

test "a second --intake is refused, even for the same file" with scenarios {
  options = each(
    "--intake monday.txt --intake tuesday.txt",
    "--intake monday.txt --receipts --intake monday.txt",
  )

  with_tool(() => {
    write_file("monday.txt", "0 1/1 all Folding kettle\n")
    write_file("tuesday.txt", "0 2/1 all Pocket loom\n")
    ran = run_command(options)
    expect ran.exit_code == 2 and ran.stdout == "" and ran.stderr.contains("--intake")
  })
}

type IntakeFile = monday | tuesday | standard_input

// One use of --intake, as `--intake FILE` or `--intake=FILE`, perhaps after another option.
data IntakeOption { file: IntakeFile, is_joined: Bool, follows_seed: Bool }

test "a run registers every intake that it's given, or else is refused" (
  first: IntakeOption,
  others: List<IntakeOption>,
) with scenarios {
  given = [first] + others.first_items(3)
  options = given.map(option => {
    file = if option.file is :standard_input { "-" } else { option.file.name }
    seed = if option.follows_seed { "--seed 7 " } else { "" }
    "{seed}--intake{if option.is_joined { "=" } else { " " }}{file}"
  })

  with_tool(() => {
    write_file("monday", "0 1/1 all From monday\n")
    write_file("tuesday", "0 2/1 all From tuesday\n")
    ran = run_command(options.join(" "), "0 3/1 all From standard_input\n")
    if ran.exit_code == 0 {
      for option in given { expect ran.stdout.contains("From {option.file.name}") }
    } else {
      expect ran.exit_code == 2 and ran.stdout == "" and ran.stderr.contains("--intake")
    }

    expect (ran.exit_code == 0) == (given.size == 1)
  })
}

test "the whole report for a forger with an empty intake" with scenarios {
  with_tool(() => {
    expect run_command("--intake - --fault 1=forge", "# Nothing came today.\n") == CommandResult {
      stdout: """
        4 nodes, of which 1 may be faulty. 8 buckets. Seed 1.
        Node 1 gives false receipts.

        Registered 0 of 0 filings in 0 ticks.
        The network lost 0 of 0 messages.
        The 3 honest nodes agree on the log, the leaders and the buckets.

        """,
    }
  })
}

// Every message takes one tick, so node 0's first proposal, at tick 10, is registered at 13.
test "the report goes by the title that stands, or else by a filing's earliest line"
    with scenarios {
  with_tool(() => {
    write_file(
      "post.txt",
      """
        # Node 0 has the bucket of 7/1, and never hears of the heated piano in time.
        4 7/1 0 Silent piano
        0 7/1 1,2,3 Heated piano
        2 7/1 0 Silent piano
        15 7/1 2,3 Silent piano
        9 1/1 3 Late loom
        7 1/1 3 Pocket loom
        7 1/1 3 Folding loom
        900 1/2 all Magnetic plough
        """,
    )

    ran = run_command("--intake post.txt --max-delay 1 --max-ticks 20")
    expect ran.exit_code == 1 and ran.stdout.contains("""
      Register
      no.  filing  title         bucket  period  position  leader  sent  wait
        1  7/1     Silent piano       0       0         0       0     2    11

      Still waiting
      filing  title        sent  wait so far
      1/1     Pocket loom     7           13

      Receipts
      line  filing  outcome     no.  wait
         2  7/1     registered    1    10
         3  7/1     taken         1    14
         4  7/1     registered    1    12
         5  7/1     registered    1     2
         6  1/1     waiting       -     -
         7  1/1     waiting       -     -
         8  1/1     waiting       -     -
         9  1/2     waiting       -     -

      Registered 1 of 3 filings in 20 ticks.
      The mean wait was 11.0 ticks, and the longest was 11.
      """)
  })
}

const waiting_report: [u8] = embed "../test/waiting.out"

test "the whole report for lines that are still waiting at the last --max-ticks" with scenarios {
  with_tool(() => {
    write_file(
      "post.txt",
      """
        # Bucket 0 is node 0's.
        0 7/1 all Folding kettle
        3 7/1 all Pocket loom
        5 1/1 3 Heated piano
        900 1/2 all Magnetic plough

        """,
    )

    ran = run_command("--intake=post.txt --max-delay 1 --max-ticks 5 --max-ticks 20")
    expect ran.exit_code == 1 and ran.stderr.contains("tick 20")
    expect ran.stdout == waiting_report.utf8_lossy()
  })
}

const monday: [u8] = embed "../examples/monday.txt"

test "README.md's intake gets the receipts that it shows" with scenarios {
  with_tool(() => {
    write_file("monday.txt", monday)
    ran = run_command("--intake monday.txt --fault 1=forge")
    expect ran.exit_code == 0 and ran.stdout.contains("""
      Receipts
      line  filing  outcome     no.  wait
         2  7/1     registered    1    21
         3  7/1     taken         1     6
         4  7/2     registered    2   256

      """)
  })
}

test "a run goes on until every line has its receipt, though every filing is in" with scenarios {
  with_tool(() => {
    // One node's answer isn't enough, so the second line has to wait for its retry.
    input = "0 7/1 all Kettle\n100 7/1 2 Kettle\n"
    ran = run_command("--intake - --max-delay 1 --retry 50", input)
    expect ran.exit_code == 0 and ran.stdout.contains("registered    1    52\n")
    expect ran.stdout.contains("Registered 1 of 1 filing in 153 ticks.")

    stopped = run_command("--intake - --max-delay 1 --retry 50 --max-ticks 152", input)
    expect stopped.exit_code == 1
    expect stopped.stderr == "intake: gave up at tick 152, before every line had its receipt\n"
  })
}

// Tests of --receipts.

test "receipts are listed in the file's order, with its line numbers" with scenarios {
  with_tool(() => {
    write_file(
      "monday.txt",
      """
        # Monday's post
        600 12/1 all Self-winding mousetrap

        0\t7/1\tall\tFolding kettle  \r
        300  1000000000/0  0,3  Théière à vapeur, model #2
        """,
    )

    expect run_command("--intake monday.txt --receipts") == CommandResult {
      stdout: """
        2\t12/1\tregistered\t3\tSelf-winding mousetrap
        4\t7/1\tregistered\t1\tFolding kettle
        5\t1000000000/0\tregistered\t2\tThéière à vapeur, model #2

        """,
    }
  })
}

test "a filing that's sent again keeps its number and its title, on a bad network" with scenarios {
  expect_receipts(
    "--loss 20 --cut 1 0 500 --fault 3=repeat",
    [
      "0 7/1 all Folding kettle",
      "0 7/1 all Folding kettle",
      "5000 7/1 2 Folding kettle",
      "5000 7/1 all Pocket loom",
      "5000 7/2 1 Pocket loom",
    ],
    [
      "1\t7/1\tregistered\t1\tFolding kettle",
      "2\t7/1\tregistered\t1\tFolding kettle",
      "3\t7/1\tregistered\t1\tFolding kettle",
      "4\t7/1\ttaken\t1\tFolding kettle",
      "5\t7/2\tregistered\t2\tPocket loom",
    ],
  )
}

test "the first title to be registered stands, and not the first to be sent" with scenarios {
  expect_receipts(
    "--max-ticks 60",
    ["0 7/1 1,2,3 Heated piano", "2 7/1 0 Silent piano"],
    ["1\t7/1\ttaken\t1\tSilent piano", "2\t7/1\tregistered\t1\tSilent piano"],
  )
}

test "titles are compared byte for byte, and a last line needs no line end" with scenarios {
  with_tool(() => {
    input = "0 1/1 all Caf\u{e9} kettle\n200 1/1 all Cafe\u{301} kettle\n400 2/1 all Pocket lo"
    expect run_command("--intake - --receipts", input) == CommandResult {
      stdout: """
        1\t1/1\tregistered\t1\tCaf\u{e9} kettle
        2\t1/1\ttaken\t1\tCaf\u{e9} kettle
        3\t2/1\tregistered\t2\tPocket lo

        """,
    }
  })
}

test "a node doesn't relay a filing, but orders it once the bucket comes round" with scenarios {
  expect_receipts(
    "--retry 1000 --max-ticks 400",
    [
      "0 0/0 3 Pocket kettle",
      "0 0/1 3 Pocket loom",
      "0 0/2 3 Pocket plough",
      "0 0/3 3 Pocket piano",
    ],
    [
      "1\t0/0\tregistered\t4\tPocket kettle",
      "2\t0/1\tregistered\t3\tPocket loom",
      "3\t0/2\tregistered\t2\tPocket plough",
      "4\t0/3\tregistered\t1\tPocket piano",
    ],
  )
}

test "f nodes that tell the same lie aren't believed" with scenarios {
  expect_receipts(
    "--nodes 7 --fault 1=forge --fault 4=forge --max-ticks 1000",
    [
      "0 5/1 1,4 Steam-driven loom",
      "0 6/1 all Pocket telescope",
      "400 8/1 all Magnetic bicycle",
      "500 6/1 1,4 Heated telescope",
    ],
    [
      "1\t5/1\tregistered\t2\tSteam-driven loom",
      "2\t6/1\tregistered\t1\tPocket telescope",
      "3\t8/1\tregistered\t3\tMagnetic bicycle",
      "4\t6/1\ttaken\t1\tPocket telescope",
    ],
  )
}

test "a line with only a false answer, or whose tick hasn't come, is waiting" with scenarios {
  expect_receipts(
    "--fault 2=forge --retry 1000 --max-ticks 500",
    ["0 1/1 2 Silent doorbell", "0 1/2 all Folding plough", "900 1/3 all Heated umbrella"],
    ["1\t1/1\twaiting", "2\t1/2\tregistered\t1\tFolding plough", "3\t1/3\twaiting"],
    exit_code: 1,
  )
}
