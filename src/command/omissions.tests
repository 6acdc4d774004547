// What the command reports where a copy lacks more than a gap of words, or nearly that many.
import server/scenarios
import ../main { output_of, with_tool, without_pages }
import ./copies { feast, opening, voyage, write_pages }

test "a skipped sentence is an omission, though it echoes words near the cut" with scenarios {
  with_tool(() => {
    write_pages("abbey", [opening, voyage, feast])
    write_pages("harbour", [opening, feast])
    expect output_of("abbey harbour --report") == """
      abbey: 66 words on 3 pages, 69% matched
      harbour: 46 words on 2 pages, 100% matched

      Findings
      1. harbour omits 20 words
         abbey: 2, words 22–41
         harbour: 1, after word 21
         “Seven monks went down river with …”

      Passages
      abbey           harbour         matched  role
      1, words 1–21   1, words 1–21        21  in order
      3, words 42–66  2, words 22–46       25  in order

      Pages of abbey
      page  words  illegible  matched  share
      1        21          0       21   100%
      2        20          0        0     0%
      3        25          0       25   100%

      Pages of harbour
      page  words  illegible  matched  share
      1        21          0       21   100%
      2        25          0       25   100%

      """
  })
}

test "a cut is a finding if it's one word longer than the gap" with scenarios {
  with_tool(() => {
    line = "Seven monks went down river, but the great storm took their only bell."
    write_pages("abbey", [opening, line, feast])
    write_pages("harbour", [opening, feast])
    expect without_pages(output_of("harbour abbey --report")) == """
      1. harbour omits 13 words
         abbey: 2, words 22–34
         harbour: 1, after word 21
         “Seven monks went down river but …”

      Passages
      harbour         abbey           matched  role
      1, words 1–21   1, words 1–21        21  in order
      2, words 22–46  3, words 35–59       25  in order
      """

    lines = """
      Seven monks went down river with two psalters, one chalice and eleven lean oxen, but the great
      storm took their bell, all their barley and a lame boy whom nobody saw.
      """
    write_pages("abbey", [opening, lines, feast])
    expect without_pages(output_of("abbey harbour --gap 30 --report")) == """
      1. harbour omits 31 words
         abbey: 2, words 22–52
         harbour: 1, after word 21
         “Seven monks went down river with …”

      Passages
      abbey           harbour         matched  role
      1, words 1–21   1, words 1–21        21  in order
      3, words 53–77  2, words 22–46       25  in order
      """
  })
}

test "a short cut is no finding, and its echo isn't matched" with scenarios {
  with_tool(() => {
    line = "Seven monks went down river, but the great storm took their bell."
    write_pages("abbey", [opening, line, feast])
    write_pages("harbour", [opening, feast])
    expect without_pages(output_of("abbey harbour --report")) == """
      none

      Passages
      abbey            harbour          matched  role
      1–3, words 1–58  1–2, words 1–46       46  in order
      """
    expect output_of("abbey harbour --report").contains("2        12          0        0     0%")
  })
}

test "skips that match more words than one cut stay skips" with scenarios {
  with_tool(() => {
    write_pages("abbey", [opening, voyage, feast])
    write_pages("harbour", [opening, "the great storm", feast])
    expect without_pages(output_of("abbey harbour --report")) == """
      none

      Passages
      abbey            harbour          matched  role
      1–3, words 1–66  1–3, words 1–49       49  in order
      """
    expect output_of("abbey harbour --report").contains("2        20          0        3    15%")
  })
}
