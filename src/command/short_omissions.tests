// What `--short` adds to a report.
import server/scenarios { run_command, write_file }
import ../main { long, output_of, short, with_tool }
import ./copies { numbered, write_copies }

// Twenty petitions. A careless scribe has two slips in the ninth, and again in the eleventh.
fn litany(is_careless: Bool) -> Text {
  List
    .filled_by(
      20,
      at => "sancte n{at} {if is_careless and at is 8 | 10 { "orax pro nobisx" } else { "ora pro nobis" }}",
    )
    .join(" ")
}

test "--short reports a skip from one phrase to its next use" with scenarios {
  with_tool(() => {
    write_file(
      "abbey.txt",
      """
        [page 1r] In that year the abbot gave the mill at Stowe to the monks, and the meadow beside
        the ford to the monks, so long as they should pray for his soul every morning.
        """,
    )
    write_file(
      "harbour.txt",
      """
        [page 1] In that year the abbot gave the mill at Stowe to the monks, so long as they should
        pray for his soul every morning.
        """,
    )
    expect output_of("abbey.txt harbour.txt --short 4 --report") == """
      abbey: 33 words on 1 page, 72% matched
      harbour: 24 words on 1 page, 100% matched

      Findings
      1. harbour omits 9 words
         abbey: 1r, words 11–19
         harbour: 1, after word 10
         “to the monks and the meadow …”

      Passages
      abbey           harbour        matched  role
      1r, words 1–33  1, words 1–24       24  in order

      Pages of abbey
      page  words  illegible  matched  share
      1r       33          0       24    72%

      Pages of harbour
      page  words  illegible  matched  share
      1        24          0       24   100%

      """
  })
}

test "short omissions by either copy are numbered by size, after a longer one" with scenarios {
  with_tool(() => {
    write_file(
      "abbey.txt",
      """
        [page 1r] Here begins the book of our house in the marsh, which brother Aldous gathered from
        old charters with much
        [page 1v] patient labour after the great flood. At midsummer king Edgar gave them fisheries
        and as wide a shore as any man could wade before noon. Seven monks went down river with two
        psalters, but storms took all their barley. Then came Danes, who burned every barn between
        here and Lynn, though they spared us.
        """,
    )
    write_file(
      "harbour.txt",
      """
        [page 1] Here begins the book of our house in the marsh, which brother Aldous gathered from
        old charters after the great flood. At midsummer king Edgar, for love of Saint Guthlac, gave
        them fisheries and as wide a shore as any man could wade before noon.
        [page 2] Then came Danes, cruel heathen folk, who burned every barn between here and Lynn,
        though they spared us.
        """,
    )
    expect output_of("abbey.txt harbour.txt --short 4 --report") == """
      abbey: 73 words on 2 pages, 75% matched
      harbour: 63 words on 2 pages, 87% matched

      Findings
      1. harbour omits 14 words
         abbey: 1v, words 45–58
         harbour: 1, after word 45
         “Seven monks went down river with …”
      2. abbey omits 5 words
         harbour: 1, words 26–30
         abbey: 1v, after word 29
         “for love of Saint Guthlac …”
      3. harbour omits 4 words
         abbey: 1r–1v, words 18–21
         harbour: 1, after word 17
         “with much patient labour …”

      Passages
      abbey              harbour         matched  role
      1r–1v, words 1–44  1, words 1–45        40  in order
      1v, words 59–73    2, words 46–63       15  in order

      Pages of abbey
      page  words  illegible  matched  share
      1r       19          0       17    89%
      1v       54          0       38    70%

      Pages of harbour
      page  words  illegible  matched  share
      1        45          0       40    88%
      2        18          0       15    83%

      """
  })
}

test "a short omission's place may have up to two words" with scenarios {
  with_tool(() => {
    write_file(
      "abbey.txt",
      """
        [page 1r] Here begins the book of our house in the marsh, which brother Aldous, a very
        learned clerk born at Ely, gathered from old charters after the great flood. At midsummer
        king Edgar gave them every fishery along both banks and as wide a shore as any man could
        wade before noon. Then came Danes, who burned each barn between here and Lynn, though by
        some mercy that nobody could explain they spared us. Next spring our prior sent seven monks
        with two psalters northward to beg timber for a new roof.
        """,
    )
    write_file(
      "harbour.txt",
      """
        [page 1] Here begins the book of our house in the marsh, which brother Aldous himself
        gathered from old charters after the great flood. At midsummer king Edgar gave them eel
        traps and as wide a shore as any man could wade before noon. Then came Danes, who burned
        each barn between here and Lynn, though for Christ’s sake they spared us. Next spring our
        prior sent young Wulfric to beg timber for a new roof.
        """,
    )
    expect output_of("abbey.txt harbour.txt --short 4 --report") == """
      abbey: 91 words on 1 page, 72% matched
      harbour: 74 words on 1 page, 89% matched

      Findings
      1. harbour omits 7 words
         abbey: 1r, words 14–20
         harbour: 1, word 14
         “a very learned clerk born at …”
      2. harbour omits 6 words
         abbey: 1r, words 79–84
         harbour: 1, words 66–67
         “seven monks with two psalters northward …”

      Passages
      abbey           harbour        matched  role
      1r, words 1–91  1, words 1–74       66  in order

      Pages of abbey
      page  words  illegible  matched  share
      1r       91          0       66    72%

      Pages of harbour
      page  words  illegible  matched  share
      1        74          0       66    89%

      """
  })
}

test "a move keeps its count with a short omission inside it" with scenarios {
  with_tool(() => {
    write_file(
      "abbey.txt",
      """
        [page 1r] Here begins the book of our house in the marsh, which brother Aldous gathered from
        old charters after the great flood, and wrote out fair for those who come after him.
        [page 1v] At midsummer king Edgar gave them fisheries, with eel traps, salt pans and as wide
        a shore as any man could wade before noon.
        [page 2r] Then came Danes, who burned every barn between here and Lynn, though they spared
        us. Next spring our prior sent seven monks northward to beg timber for a new roof, but
        storms drove their boat ashore.
        """,
    )
    write_file(
      "harbour.txt",
      """
        [page 1] Here begins the book of our house in the marsh, which brother Aldous gathered from
        old charters after the great flood, and wrote out fair for those who come after him.
        [page 2] Then came Danes, who burned every barn between here and Lynn, though they spared
        us. Next spring our prior sent seven monks northward to beg timber for a new roof, but
        storms drove their boat ashore.
        [page 3] At midsummer king Edgar gave them fisheries, and as wide a shore as any man could
        wade before noon.
        """,
    )
    expect output_of("abbey.txt harbour.txt --short 3 --report") == """
      abbey: 91 words on 3 pages, 94% matched
      harbour: 86 words on 3 pages, 100% matched

      Findings
      1. 24 words moved
         abbey: 1v, words 32–55
         harbour: 3, words 68–86
         “At midsummer king Edgar gave them …”
      2. harbour omits 5 words
         abbey: 1v, words 39–43
         harbour: 3, after word 74
         “with eel traps salt pans …”

      Passages
      abbey            harbour         matched  role
      1r, words 1–31   1, words 1–31        31  in order
      1v, words 32–55  3, words 68–86       19  moved
      2r, words 56–91  2, words 32–67       36  in order

      Pages of abbey
      page  words  illegible  matched  share
      1r       31          0       31   100%
      1v       24          0       19    79%
      2r       36          0       36   100%

      Pages of harbour
      page  words  illegible  matched  share
      1        31          0       31   100%
      2        36          0       36   100%
      3        19          0       19   100%

      """
  })
}

test "words that repeat their neighbors in other spellings aren't omitted" with scenarios {
  with_tool(() => {
    write_file(
      "abbey.txt",
      """
        [page 1r] Here begins the book of our house in the marsh, which brother Aldous gathered from
        old charters after the great flood. At midsummer king Edgar gave them fisheries and as wide
        a shore as any man could wade before noon.
        """,
    )
    write_file(
      "harbour.txt",
      """
        [page 1] Here begins the book of our house in the marsh, which brother Aldous gathered which
        broþer Aldous gaþered from old charters after the great flood. At midsummer king Edgar gave
        them fisheries and as wide a shore as any man could wade before noon.
        """,
    )
    write_file("spellings.txt", "þ > th")
    expect output_of("abbey.txt harbour.txt -s spellings.txt --short 3 --report") == """
      abbey: 40 words on 1 page, 100% matched
      harbour: 44 words on 1 page, 90% matched

      Findings
      none

      Passages
      abbey           harbour        matched  role
      1r, words 1–40  1, words 1–44       40  in order

      Pages of abbey
      page  words  illegible  matched  share
      1r       40          0       40   100%

      Pages of harbour
      page  words  illegible  matched  share
      1        44          0       40    90%

      """
  })
}

test "a line that a parallel matches isn't omitted" with scenarios {
  with_tool(() => {
    write_file(
      "abbey.txt",
      """
        [page 1r] Here begins the book of our house in the marsh, which brother Aldous gathered from
        old charters after the great flood, and wrote out fair for those who come after him.
        Seven monks went down river with two gilded psalters. At midsummer king Edgar gave them
        fisheries, and as wide a shore as any man could wade before noon.
        Then came Danes, who burned every barn between here and Lynn, though they spared us. Next
        spring our prior sent seven monks northward to beg timber for a new roof, but storms drove
        their boat ashore.
        """,
    )
    write_file(
      "harbour.txt",
      """
        [page 1] Here begins the book of our house in the marsh, which brother Aldous gathered from
        old charters after the great flood, and wrote out fair for those who come after him.
        At midsummer king Edgar gave them fisheries, and as wide a shore as any man could wade
        before noon.
        Seven monks went down river with two gilded psalters. Then came Danes, who burned every
        barn, though they spared us. Next spring our prior sent seven monks northward to beg timber
        for a new roof, but storms drove their boat ashore.
        """,
    )
    expect output_of("abbey.txt harbour.txt --short 4 --report") == """
      abbey: 95 words on 1 page, 95% matched
      harbour: 91 words on 1 page, 100% matched

      Findings
      1. harbour omits 4 words
         abbey: 1r, words 67–70
         harbour: 1, after word 66
         “between here and Lynn …”

      Passages
      abbey            harbour         matched  role
      1r, words 1–95   1, words 1–91        82  in order
      1r, words 32–40  1, words 51–59        9  parallel

      Pages of abbey
      page  words  illegible  matched  share
      1r       95          0       91    95%

      Pages of harbour
      page  words  illegible  matched  share
      1        91          0       91   100%

      """
  })
}

test "two short omissions with the same words are a move" with scenarios {
  with_tool(() => {
    write_file(
      "abbey.txt",
      """
        [page 1r] Here begins the book of our house in the marsh, which brother Aldous, by order of
        abbot Leofric, gathered from old charters after the great flood, and wrote out fair for
        those who come after him, so that nothing given to us should be lost.
        """,
    )
    write_file(
      "harbour.txt",
      """
        [page 1] Here begins the book of our house in the marsh, which brother Aldous gathered from
        old charters after the great flood, and wrote out fair for those who come after him, by
        order of abbot Leofric, so that nothing given to us should be lost.
        """,
    )
    expect output_of("abbey.txt harbour.txt --short 5 --report") == """
      abbey: 45 words on 1 page, 88% matched
      harbour: 45 words on 1 page, 88% matched

      Findings
      1. 5 words moved
         abbey: 1r, words 14–18
         harbour: 1, words 32–36
         “by order of abbot Leofric …”

      Passages
      abbey           harbour        matched  role
      1r, words 1–45  1, words 1–45       40  in order

      Pages of abbey
      page  words  illegible  matched  share
      1r       45          0       40    88%

      Pages of harbour
      page  words  illegible  matched  share
      1        45          0       40    88%

      """
  })
}

test "slips in a litany aren't a short omission" with scenarios {
  with_tool(() => {
    write_copies(
      [numbered(0, 30), litany(false), numbered(30, 60)],
      [numbered(0, 30), litany(true), numbered(30, 60)],
    )
    expect output_of("A.txt B.txt --short 4 --report") == """
      A: 160 words on 1 page, 96% matched
      B: 160 words on 1 page, 96% matched

      Findings
      none

      Passages
      A               B               matched  role
      1, words 1–160  1, words 1–160      154  in order

      Pages of A
      page  words  illegible  matched  share
      1       160          0      154    96%

      Pages of B
      page  words  illegible  matched  share
      1       160          0      154    96%

      """
  })
}

test "a real short omission is still found after slips in a litany" with scenarios {
  with_tool(() => {
    write_copies(
      [numbered(0, 30), litany(false), numbered(30, 60)],
      [numbered(0, 30), litany(true), numbered(30, 42), numbered(48, 60)],
    )
    expect output_of("A.txt B.txt --short 4 --report") == """
      A: 160 words on 1 page, 92% matched
      B: 154 words on 1 page, 96% matched

      Findings
      1. B omits 6 words
         A: 1, words 143–148
         B: 1, after word 142
         “w42 w43 w44 w45 w46 w47 …”

      Passages
      A               B               matched  role
      1, words 1–160  1, words 1–154      148  in order

      Pages of A
      page  words  illegible  matched  share
      1       160          0      148    92%

      Pages of B
      page  words  illegible  matched  share
      1       154          0      148    96%

      """
  })
}

test "--short takes a whole number from 3 up, and is in the help" with scenarios {
  with_tool(() => {
    for value in ["2", "0", "-4", "3.5", "four", ""] {
      refused = run_command("long.txt short.txt --report --short={value}")
      expect refused.exit_code == 2 and refused.stdout == "" and refused.stderr.contains("--short")
    }

    expect run_command("long.txt short.txt --short").exit_code == 2
    expect output_of("long.txt short.txt --short {Int.max_value()}")
      == output_of("long.txt short.txt")
    expect output_of("--help").contains("--short N")
  })
}

test "--short leaves the suggestions alone" with scenarios {
  with_tool(() => {
    write_file("cut.txt", long.replace("between the two rivers", "").replace("king", "kyng"))
    expect output_of("long.txt cut.txt --short 4 --report").contains("1. cut omits 4 words")
    expect output_of("long.txt cut.txt --suggest{each("", " --short 4")}") == "# king, kyng  # 1\n"
  })
}
