// What the command reports where a copy lacks more than a gap of words, or nearly that many.
import server/scenarios
import ../main { output_of, with_tool, without_pages }
import ./copies { feast, numbered, opening, voyage, write_copies, write_pages }

test "a skipped sentence is an omission, though it echoes words near the cut" with scenarios {
  with_tool(() => {
    write_pages("abbey", [opening, voyage, feast])
    write_pages("harbour", [opening, feast])
    expect output_of("abbey harbour --report") == """
      abbey: 66 words on 3 pages, 69% matched
      harbour: 46 words on 2 pages, 100% matched

      Findings
      1. harbour omits 20 words
         abbey: 2, words 22–41
         harbour: 1, after word 21
         “Seven monks went down river with …”

      Passages
      abbey           harbour         matched  role
      1, words 1–21   1, words 1–21        21  in order
      3, words 42–66  2, words 22–46       25  in order

      Pages of abbey
      page  words  illegible  matched  share
      1        21          0       21   100%
      2        20          0        0     0%
      3        25          0       25   100%

      Pages of harbour
      page  words  illegible  matched  share
      1        21          0       21   100%
      2        25          0       25   100%

      """
  })
}

test "a cut is a finding if it's one word longer than the gap" with scenarios {
  with_tool(() => {
    line = "Seven monks went down river, but the great storm took their only bell."
    write_pages("abbey", [opening, line, feast])
    write_pages("harbour", [opening, feast])
    expect without_pages(output_of("harbour abbey --report")) == """
      1. harbour omits 13 words
         abbey: 2, words 22–34
         harbour: 1, after word 21
         “Seven monks went down river but …”

      Passages
      harbour         abbey           matched  role
      1, words 1–21   1, words 1–21        21  in order
      2, words 22–46  3, words 35–59       25  in order
      """

    lines = """
      Seven monks went down river with two psalters, one chalice and eleven lean oxen, but the great
      storm took their bell, all their barley and a lame boy whom nobody saw.
      """
    write_pages("abbey", [opening, lines, feast])
    expect without_pages(output_of("abbey harbour --gap 30 --report")) == """
      1. harbour omits 31 words
         abbey: 2, words 22–52
         harbour: 1, after word 21
         “Seven monks went down river with …”

      Passages
      abbey           harbour         matched  role
      1, words 1–21   1, words 1–21        21  in order
      3, words 53–77  2, words 22–46       25  in order
      """
  })
}

test "a short cut is no finding, and its echo isn't matched" with scenarios {
  with_tool(() => {
    line = "Seven monks went down river, but the great storm took their bell."
    write_pages("abbey", [opening, line, feast])
    write_pages("harbour", [opening, feast])
    expect without_pages(output_of("abbey harbour --report")) == """
      none

      Passages
      abbey            harbour          matched  role
      1–3, words 1–58  1–2, words 1–46       46  in order
      """
    expect output_of("abbey harbour --report").contains("2        12          0        0     0%")
  })
}

test "skips that match more words than one cut stay skips" with scenarios {
  with_tool(() => {
    write_pages("abbey", [opening, voyage, feast])
    write_pages("harbour", [opening, "the great storm", feast])
    expect without_pages(output_of("abbey harbour --report")) == """
      none

      Passages
      abbey            harbour          matched  role
      1–3, words 1–66  1–3, words 1–49       49  in order
      """
    expect output_of("abbey harbour --report").contains("2        20          0        3    15%")
  })
}

test "beside a move, words whose likelier place is another finding's are omitted at their other"
    with scenarios {
  with_tool(() => {
    write_copies(
      [
        numbered(0, 40),
        numbered(500, 515),
        numbered(40, 60),
        numbered(600, 650),
        numbered(60, 130),
      ],
      [numbered(0, 40), numbered(700, 730), numbered(60, 130), numbered(40, 60)],
    )
    expect output_of("A.txt B.txt --report") == """
      A: 195 words on 1 page, 66% matched
      B: 160 words on 1 page, 81% matched

      Findings
      1. 50 words differ
         A: 1, words 76–125
         B: 1, words 41–70
         “w600 w601 w602 w603 w604 w605 …”
      2. 20 words moved
         A: 1, words 56–75
         B: 1, words 141–160
         “w40 w41 w42 w43 w44 w45 …”
      3. B omits 15 words
         A: 1, words 41–55
         B: 1, after word 140
         “w500 w501 w502 w503 w504 w505 …”

      Passages
      A                 B                 matched  role
      1, words 1–40     1, words 1–40          40  in order
      1, words 56–75    1, words 141–160       20  moved
      1, words 126–195  1, words 71–140        70  in order

      Pages of A
      page  words  illegible  matched  share
      1       195          0      130    66%

      Pages of B
      page  words  illegible  matched  share
      1       160          0      130    81%

      """
  })
}

test "an omission with a mark inside it is one finding, which doesn't count the mark"
    with scenarios {
  with_tool(() => {
    write_copies(
      [numbered(0, 40), "[illegible 5]", numbered(45, 100)],
      [numbered(0, 30), numbered(70, 100)],
    )
    expect output_of("A.txt B.txt --report") == """
      A: 100 words on 1 page, 60% matched
      B: 60 words on 1 page, 100% matched

      Findings
      1. B omits 35 words
         A: 1, words 31–40; 1, words 46–70
         B: 1, after word 30
         “w30 w31 w32 w33 w34 w35 …”

      Passages
      A                B               matched  role
      1, words 1–30    1, words 1–30        30  in order
      1, words 71–100  1, words 31–60       30  in order

      Pages of A
      page  words  illegible  matched  share
      1       100          5       60    60%

      Pages of B
      page  words  illegible  matched  share
      1        60          0       60   100%

      """
  })
}

test "stock wording that comes again further on is omitted, and not a repeat" with scenarios {
  with_tool(() => {
    write_copies([numbered(0, 40), numbered(0, 15), numbered(40, 70)], [numbered(0, 70)])
    expect output_of("A.txt B.txt --stock 1 --report") == """
      A: 85 words on 1 page, 82% matched
      B: 70 words on 1 page, 100% matched

      Findings
      1. B omits 15 words
         A: 1, words 41–55
         B: 1, after word 40
         “w0 w1 w2 w3 w4 w5 …”

      Passages
      A               B               matched  role
      1, words 1–40   1, words 1–40        40  in order
      1, words 56–85  1, words 41–70       30  in order

      Pages of A
      page  words  illegible  matched  share
      1        85          0       70    82%

      Pages of B
      page  words  illegible  matched  share
      1        70          0       70   100%

      """
  })
}
