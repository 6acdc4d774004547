// These tests run the real main on a simulated machine, to try its options, files and exit codes.
// Those in command/ use the same helpers to try what it finds, with a file for each subject.
import server/scenarios { CommandResult, read_file, run_command, start_command, write_file }
import ./command/copies {
  curse, feast, mill, numbered, opening, sale, voyage, write_copies, write_pages,
}

pub const long = """
  [page 1r] In that year the king rode north with a great host,
  [page 1v] and burned every barn between the two rivers, so that no bread
  was baked there until autumn. [page 2r] Then he went home again by sea before winter came.
  """

pub const short = """
  [page 7] In that yere the kyng rode north with a grete host.
  Then he went home again by sea before winter came [illegible 2] [page 8]
  """

const spelling_list = "year, yere\nking, kyng\ngreat, grete\n"

// Plays a scene on a machine that has long.txt, short.txt and a list of spellings.
pub fn with_tool(scene: fn()) {
  files = [("long.txt", long), ("short.txt", short), ("list", spelling_list)]
  scenarios.run(main, autostart: false, files: files.map(x => (x.0, x.1.bytes)), scene)
}

// What a run prints, which has to succeed.
pub fn output_of(arguments: Str) -> Text {
  result = run_command(arguments)
  expect result.exit_code == 0 and result.stderr == ""
  result.stdout
}

// The findings and the passages of a report, without its page counts.
pub fn without_pages(report: Str) -> Text {
  (_, some(rest)) = report.cut_text("\nFindings\n") else panic("no findings")
  rest.cut_text("\n\nPages of").0
}

pub fn refusal(exit_code: u8, message: Str) -> CommandResult {
  CommandResult { exit_code, stderr: "dotplot: {message}\n" }
}

test "the report gives exact positions" with scenarios {
  with_tool(() => {
    write_file("short.txt", short.replace("[illegible 2]", ""))
    expect output_of("long.txt short.txt -s list --report") == """
      long: 38 words on 3 pages, 55% matched
      short: 21 words on 2 pages, 100% matched

      Findings
      1. short omits 17 words
         long: 1v, words 12–28
         short: 7, after word 11
         “and burned every barn between the …”

      Passages
      long             short           matched  role
      1r, words 1–11   7, words 1–11        11  in order
      2r, words 29–38  7, words 12–21       10  in order

      Pages of long
      page  words  illegible  matched  share
      1r       11          0       11   100%
      1v       17          0        0     0%
      2r       10          0       10   100%

      Pages of short
      page  words  illegible  matched  share
      7        21          0       21   100%
      8         0          0        0      -

      """
  })
}

test "the options change what's found" with scenarios {
  with_tool(() => {
    expect output_of("long.txt short.txt -s list --report")
      .contains("words unmatched: short is illegible")
    expect output_of("long.txt short.txt -s list --gap 9 --report").contains("short omits 17 words")
    expect output_of("long.txt short.txt -s list --gap 17 --report").contains("Findings\nnone")
    expect output_of("long.txt short.txt --report").contains("3 pages, 26% matched")
    expect output_of("long.txt short.txt --min-words 11 --report").contains("Passages\nnone")
    write_file("twice", long + long)
    expect output_of("long.txt twice --report").contains("twice repeats 38 words")
    expect output_of("long.txt twice --stock 1 --report").contains("Passages\nnone")
  })
}

test "a name keeps as much of its file's as it needs" with scenarios {
  with_tool(() => {
    write_file("long.old", short)
    expect output_of("long.txt long.old --report").contains("Pages of long.old")
    write_file("Gg.4.27", short)
    expect output_of("long.txt Gg.4.27 --report").contains("Pages of Gg.4.27")
  })
}

test "--out saves what would be printed, but never over an input" with scenarios {
  with_tool(() => {
    expect run_command("long.txt short.txt -o saved") == CommandResult {}
    expect read_file("saved") == output_of("long.txt short.txt")
    for input in ["long.txt", "./short.txt", "list"] {
      expect run_command("long.txt short.txt -s list -o {input}")
        == refusal(2, "{input}: --out would overwrite an input")
    }

    expect run_command("long.txt short.txt -o nowhere/saved").exit_code == 3
  })
}

test "bad input is refused, with its place" with scenarios {
  with_tool(() => {
    expect run_command("long.txt x") == refusal(2, "x: no such file or folder")
    write_file("x", "[page 1]")
    expect run_command("long.txt x") == refusal(2, "x: there are no words in it")
    write_file("x", "one\ntwo ]")
    expect run_command("x long.txt") == refusal(2, "x:2: this ] closes no marker")
    write_file("x", "king kyng")
    expect run_command("long.txt short.txt -s x") == refusal(2, "x:1: \"king kyng\" isn't one word")
    expect run_command("long.txt short.txt --gap 0").exit_code == 2
  })
}

test "a reader that goes away ends the tool with 141" with scenarios {
  with_tool(() => {
    process = start_command("long.txt short.txt")
    process.close_output()
    expect process.wait_for_exit(1m) == 141
  })
}

test "--short reports a skip from one phrase to its next use" with scenarios {
  with_tool(() => {
    write_file(
      "abbey.txt",
      """
        [page 1r] In that year the abbot gave the mill at Stowe to the monks, and the meadow beside
        the ford to the monks, so long as they should pray for his soul every morning.
        """,
    )
    write_file(
      "harbour.txt",
      """
        [page 1] In that year the abbot gave the mill at Stowe to the monks, so long as they should
        pray for his soul every morning.
        """,
    )
    expect output_of("abbey.txt harbour.txt --short 4 --report") == """
      abbey: 33 words on 1 page, 72% matched
      harbour: 24 words on 1 page, 100% matched

      Findings
      1. harbour omits 9 words
         abbey: 1r, words 11–19
         harbour: 1, after word 10
         “to the monks and the meadow …”

      Passages
      abbey           harbour        matched  role
      1r, words 1–33  1, words 1–24       24  in order

      Pages of abbey
      page  words  illegible  matched  share
      1r       33          0       24    72%

      Pages of harbour
      page  words  illegible  matched  share
      1        24          0       24   100%

      """
  })
}

test "short omissions by either copy are numbered by size, after a longer one" with scenarios {
  with_tool(() => {
    write_file(
      "abbey.txt",
      """
        [page 1r] Here begins the book of our house in the marsh, which brother Aldous gathered from
        old charters with much
        [page 1v] patient labour after the great flood. At midsummer king Edgar gave them fisheries
        and as wide a shore as any man could wade before noon. Seven monks went down river with two
        psalters, but storms took all their barley. Then came Danes, who burned every barn between
        here and Lynn, though they spared us.
        """,
    )
    write_file(
      "harbour.txt",
      """
        [page 1] Here begins the book of our house in the marsh, which brother Aldous gathered from
        old charters after the great flood. At midsummer king Edgar, for love of Saint Guthlac, gave
        them fisheries and as wide a shore as any man could wade before noon.
        [page 2] Then came Danes, cruel heathen folk, who burned every barn between here and Lynn,
        though they spared us.
        """,
    )
    expect output_of("abbey.txt harbour.txt --short 4 --report") == """
      abbey: 73 words on 2 pages, 75% matched
      harbour: 63 words on 2 pages, 87% matched

      Findings
      1. harbour omits 14 words
         abbey: 1v, words 45–58
         harbour: 1, after word 45
         “Seven monks went down river with …”
      2. abbey omits 5 words
         harbour: 1, words 26–30
         abbey: 1v, after word 29
         “for love of Saint Guthlac …”
      3. harbour omits 4 words
         abbey: 1r–1v, words 18–21
         harbour: 1, after word 17
         “with much patient labour …”

      Passages
      abbey              harbour         matched  role
      1r–1v, words 1–44  1, words 1–45        40  in order
      1v, words 59–73    2, words 46–63       15  in order

      Pages of abbey
      page  words  illegible  matched  share
      1r       19          0       17    89%
      1v       54          0       38    70%

      Pages of harbour
      page  words  illegible  matched  share
      1        45          0       40    88%
      2        18          0       15    83%

      """
  })
}

test "a short omission's place may have up to two words" with scenarios {
  with_tool(() => {
    write_file(
      "abbey.txt",
      """
        [page 1r] Here begins the book of our house in the marsh, which brother Aldous, a very
        learned clerk born at Ely, gathered from old charters after the great flood. At midsummer
        king Edgar gave them every fishery along both banks and as wide a shore as any man could
        wade before noon. Then came Danes, who burned each barn between here and Lynn, though by
        some mercy that nobody could explain they spared us. Next spring our prior sent seven monks
        with two psalters northward to beg timber for a new roof.
        """,
    )
    write_file(
      "harbour.txt",
      """
        [page 1] Here begins the book of our house in the marsh, which brother Aldous himself
        gathered from old charters after the great flood. At midsummer king Edgar gave them eel
        traps and as wide a shore as any man could wade before noon. Then came Danes, who burned
        each barn between here and Lynn, though for Christ’s sake they spared us. Next spring our
        prior sent young Wulfric to beg timber for a new roof.
        """,
    )
    expect output_of("abbey.txt harbour.txt --short 4 --report") == """
      abbey: 91 words on 1 page, 72% matched
      harbour: 74 words on 1 page, 89% matched

      Findings
      1. harbour omits 7 words
         abbey: 1r, words 14–20
         harbour: 1, word 14
         “a very learned clerk born at …”
      2. harbour omits 6 words
         abbey: 1r, words 79–84
         harbour: 1, words 66–67
         “seven monks with two psalters northward …”

      Passages
      abbey           harbour        matched  role
      1r, words 1–91  1, words 1–74       66  in order

      Pages of abbey
      page  words  illegible  matched  share
      1r       91          0       66    72%

      Pages of harbour
      page  words  illegible  matched  share
      1        74          0       66    89%

      """
  })
}

test "a move keeps its count with a short omission inside it" with scenarios {
  with_tool(() => {
    write_file(
      "abbey.txt",
      """
        [page 1r] Here begins the book of our house in the marsh, which brother Aldous gathered from
        old charters after the great flood, and wrote out fair for those who come after him.
        [page 1v] At midsummer king Edgar gave them fisheries, with eel traps, salt pans and as wide
        a shore as any man could wade before noon.
        [page 2r] Then came Danes, who burned every barn between here and Lynn, though they spared
        us. Next spring our prior sent seven monks northward to beg timber for a new roof, but
        storms drove their boat ashore.
        """,
    )
    write_file(
      "harbour.txt",
      """
        [page 1] Here begins the book of our house in the marsh, which brother Aldous gathered from
        old charters after the great flood, and wrote out fair for those who come after him.
        [page 2] Then came Danes, who burned every barn between here and Lynn, though they spared
        us. Next spring our prior sent seven monks northward to beg timber for a new roof, but
        storms drove their boat ashore.
        [page 3] At midsummer king Edgar gave them fisheries, and as wide a shore as any man could
        wade before noon.
        """,
    )
    expect output_of("abbey.txt harbour.txt --short 3 --report") == """
      abbey: 91 words on 3 pages, 94% matched
      harbour: 86 words on 3 pages, 100% matched

      Findings
      1. 24 words moved
         abbey: 1v, words 32–55
         harbour: 3, words 68–86
         “At midsummer king Edgar gave them …”
      2. harbour omits 5 words
         abbey: 1v, words 39–43
         harbour: 3, after word 74
         “with eel traps salt pans …”

      Passages
      abbey            harbour         matched  role
      1r, words 1–31   1, words 1–31        31  in order
      1v, words 32–55  3, words 68–86       19  moved
      2r, words 56–91  2, words 32–67       36  in order

      Pages of abbey
      page  words  illegible  matched  share
      1r       31          0       31   100%
      1v       24          0       19    79%
      2r       36          0       36   100%

      Pages of harbour
      page  words  illegible  matched  share
      1        31          0       31   100%
      2        36          0       36   100%
      3        19          0       19   100%

      """
  })
}

test "words that repeat their neighbors in other spellings aren't omitted" with scenarios {
  with_tool(() => {
    write_file(
      "abbey.txt",
      """
        [page 1r] Here begins the book of our house in the marsh, which brother Aldous gathered from
        old charters after the great flood. At midsummer king Edgar gave them fisheries and as wide
        a shore as any man could wade before noon.
        """,
    )
    write_file(
      "harbour.txt",
      """
        [page 1] Here begins the book of our house in the marsh, which brother Aldous gathered which
        broþer Aldous gaþered from old charters after the great flood. At midsummer king Edgar gave
        them fisheries and as wide a shore as any man could wade before noon.
        """,
    )
    write_file("spellings.txt", "þ > th")
    expect output_of("abbey.txt harbour.txt -s spellings.txt --short 3 --report") == """
      abbey: 40 words on 1 page, 100% matched
      harbour: 44 words on 1 page, 90% matched

      Findings
      none

      Passages
      abbey           harbour        matched  role
      1r, words 1–40  1, words 1–44       40  in order

      Pages of abbey
      page  words  illegible  matched  share
      1r       40          0       40   100%

      Pages of harbour
      page  words  illegible  matched  share
      1        44          0       40    90%

      """
  })
}

test "a line that a parallel matches isn't omitted" with scenarios {
  with_tool(() => {
    write_file(
      "abbey.txt",
      """
        [page 1r] Here begins the book of our house in the marsh, which brother Aldous gathered from
        old charters after the great flood, and wrote out fair for those who come after him.
        Seven monks went down river with two gilded psalters. At midsummer king Edgar gave them
        fisheries, and as wide a shore as any man could wade before noon.
        Then came Danes, who burned every barn between here and Lynn, though they spared us. Next
        spring our prior sent seven monks northward to beg timber for a new roof, but storms drove
        their boat ashore.
        """,
    )
    write_file(
      "harbour.txt",
      """
        [page 1] Here begins the book of our house in the marsh, which brother Aldous gathered from
        old charters after the great flood, and wrote out fair for those who come after him.
        At midsummer king Edgar gave them fisheries, and as wide a shore as any man could wade
        before noon.
        Seven monks went down river with two gilded psalters. Then came Danes, who burned every
        barn, though they spared us. Next spring our prior sent seven monks northward to beg timber
        for a new roof, but storms drove their boat ashore.
        """,
    )
    expect output_of("abbey.txt harbour.txt --short 4 --report") == """
      abbey: 95 words on 1 page, 95% matched
      harbour: 91 words on 1 page, 100% matched

      Findings
      1. harbour omits 4 words
         abbey: 1r, words 67–70
         harbour: 1, after word 66
         “between here and Lynn …”

      Passages
      abbey            harbour         matched  role
      1r, words 1–95   1, words 1–91        82  in order
      1r, words 32–40  1, words 51–59        9  parallel

      Pages of abbey
      page  words  illegible  matched  share
      1r       95          0       91    95%

      Pages of harbour
      page  words  illegible  matched  share
      1        91          0       91   100%

      """
  })
}

test "two short omissions with the same words are a move" with scenarios {
  with_tool(() => {
    write_file(
      "abbey.txt",
      """
        [page 1r] Here begins the book of our house in the marsh, which brother Aldous, by order of
        abbot Leofric, gathered from old charters after the great flood, and wrote out fair for
        those who come after him, so that nothing given to us should be lost.
        """,
    )
    write_file(
      "harbour.txt",
      """
        [page 1] Here begins the book of our house in the marsh, which brother Aldous gathered from
        old charters after the great flood, and wrote out fair for those who come after him, by
        order of abbot Leofric, so that nothing given to us should be lost.
        """,
    )
    expect output_of("abbey.txt harbour.txt --short 5 --report") == """
      abbey: 45 words on 1 page, 88% matched
      harbour: 45 words on 1 page, 88% matched

      Findings
      1. 5 words moved
         abbey: 1r, words 14–18
         harbour: 1, words 32–36
         “by order of abbot Leofric …”

      Passages
      abbey           harbour        matched  role
      1r, words 1–45  1, words 1–45       40  in order

      Pages of abbey
      page  words  illegible  matched  share
      1r       45          0       40    88%

      Pages of harbour
      page  words  illegible  matched  share
      1        45          0       40    88%

      """
  })
}

test "--short takes a whole number from 3 up, and is in the help" with scenarios {
  with_tool(() => {
    for value in ["2", "0", "-4", "3.5", "four", ""] {
      refused = run_command("long.txt short.txt --report --short={value}")
      expect refused.exit_code == 2 and refused.stdout == "" and refused.stderr.contains("--short")
    }

    expect run_command("long.txt short.txt --short").exit_code == 2
    expect output_of("long.txt short.txt --short {Int.max_value()}")
      == output_of("long.txt short.txt")
    expect output_of("--help").contains("--short N")
  })
}

test "--short leaves the suggestions alone" with scenarios {
  with_tool(() => {
    write_file("cut.txt", long.replace("between the two rivers", "").replace("king", "kyng"))
    expect output_of("long.txt cut.txt --short 4 --report").contains("1. cut omits 4 words")
    expect output_of("long.txt cut.txt --suggest{each("", " --short 4")}") == "# king, kyng  # 1\n"
  })
}

// Twenty petitions. A careless scribe has two slips in the ninth, and again in the eleventh.
fn litany(is_careless: Bool) -> Text {
  List
    .filled_by(
      20,
      at => "sancte n{at} {if is_careless and at is 8 | 10 { "orax pro nobisx" } else { "ora pro nobis" }}",
    )
    .join(" ")
}

test "slips in a litany aren't a short omission" with scenarios {
  with_tool(() => {
    write_copies(
      [numbered(0, 30), litany(false), numbered(30, 60)],
      [numbered(0, 30), litany(true), numbered(30, 60)],
    )
    expect output_of("A.txt B.txt --short 4 --report") == """
      A: 160 words on 1 page, 96% matched
      B: 160 words on 1 page, 96% matched

      Findings
      none

      Passages
      A               B               matched  role
      1, words 1–160  1, words 1–160      154  in order

      Pages of A
      page  words  illegible  matched  share
      1       160          0      154    96%

      Pages of B
      page  words  illegible  matched  share
      1       160          0      154    96%

      """
  })
}

test "a real short omission is still found after slips in a litany" with scenarios {
  with_tool(() => {
    write_copies(
      [numbered(0, 30), litany(false), numbered(30, 60)],
      [numbered(0, 30), litany(true), numbered(30, 42), numbered(48, 60)],
    )
    expect output_of("A.txt B.txt --short 4 --report") == """
      A: 160 words on 1 page, 92% matched
      B: 154 words on 1 page, 96% matched

      Findings
      1. B omits 6 words
         A: 1, words 143–148
         B: 1, after word 142
         “w42 w43 w44 w45 w46 w47 …”

      Passages
      A               B               matched  role
      1, words 1–160  1, words 1–154      148  in order

      Pages of A
      page  words  illegible  matched  share
      1       160          0      148    92%

      Pages of B
      page  words  illegible  matched  share
      1       154          0      148    96%

      """
  })
}
