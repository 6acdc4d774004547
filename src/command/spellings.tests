// How the command uses the list of spellings, and what `--suggest` drafts for it.
import server/scenarios { read_file, run_command, write_file }
import ../main { output_of, refusal, short, with_tool }

test "letter rules match a scribe's habits, and quotations keep them" with scenarios {
  with_tool(() => {
    write_file(
      "abbey.txt",
      """
        [page 1] Here begins the book of our house in the marsh, which brother Aldous gathered from
        old charters after the great flood.
        [page 2] At the feast king Edgar gave them fisheries and as much shore as any man could wade
        before noon.
        """,
    )
    write_file(
      "harbour.txt",
      """
        [page 1] Here begynnys þe booke of oure hovse yn þe marsche, whyche broþer Aldovs gaþered
        ffrom olde charterys aftyr þe greate fflood.
        [page 2] Seuen monkys wente downe þe ryuer wyth two psalterys, but stormys tooke alle
        barley.
        [page 3] At þe ffeaste kyng Edgar gaue hem ffyscheryes & as muche schore as any manne coulde
        wade before noone.
        """,
    )
    write_file(
      "spellings.txt",
      """
        # Habits of the harbour scribe
        þ > th
        y > i
        v > u
        sch > sh
        nn > n
        ff- > f-
        -e > -
        -ns > -nis    # begins
        -rs > -ris
        -ir > -er
        and, &
        them, hem
        """,
    )
    expect output_of("abbey.txt harbour.txt -s spellings.txt --report") == """
      abbey: 40 words on 2 pages, 100% matched
      harbour: 54 words on 3 pages, 74% matched

      Findings
      1. abbey omits 14 words
         harbour: 2, words 22–35
         abbey: 1, after word 21
         “Seuen monkys wente downe þe ryuer …”

      Passages
      abbey           harbour         matched  role
      1, words 1–21   1, words 1–21        21  in order
      2, words 22–40  3, words 36–54       19  in order

      Pages of abbey
      page  words  illegible  matched  share
      1        21          0       21   100%
      2        19          0       19   100%

      Pages of harbour
      page  words  illegible  matched  share
      1        21          0       21   100%
      2        14          0        0     0%
      3        19          0       19   100%

      """
  })
}

test "a phrase is stock however the rules let it be spelled" with scenarios {
  with_tool(() => {
    write_file(
      "abbey.txt",
      """
        [page 1] Alan ploughed by the grace of almighty god and the blessed virgin his mother.
        Maud spun by þe grace of almyghty god and þe blessed vyrgyn hys moþer.
        Hugh fished by the grace of almighty god and the blessed virgin his mother.
        Joan brewed by þe grace of almyghty god and þe blessed vyrgyn hys moþer.
        Ralph reaped by the grace of almighty god and the blessed virgin his mother.
        """,
    )
    write_file(
      "harbour.txt",
      """
        [page 1] Seven ships came home by the grace of almighty god and the blessed virgin his
        mother before winter closed every harbour.
        """,
    )
    write_file(
      "spellings.txt",
      """
        þ > th
        y > i
        """,
    )
    expect output_of("abbey.txt harbour.txt -s spellings.txt --report") == """
      abbey: 70 words on 1 page, 0% matched
      harbour: 21 words on 1 page, 0% matched

      Findings
      none

      Passages
      none

      Pages of abbey
      page  words  illegible  matched  share
      1        70          0        0     0%

      Pages of harbour
      page  words  illegible  matched  share
      1        21          0        0     0%

      """
  })
}

test "a malformed rule is refused, with its place" with scenarios {
  with_tool(() => {
    write_file("spellings.txt", "king, kyng\nþ > th\n-ys > es\n")
    expect run_command("long.txt short.txt -s spellings.txt --report")
      == refusal(2, "spellings.txt:3: \"-ys > es\" isn't a rule like y > i, ff- > f- or -ys > -es")
  })
}

test "--suggest counts the pairs that face each other, until they're listed" with scenarios {
  with_tool(() => {
    write_file(
      "abbey.txt",
      """
        [page 1] Here begins the book which King Edgar gave to our house and brother Aldous copied
        from old charters when the kyng came by water and stayed three days.
        [page 2] Seven monks went in two boats with the king to Ely, but a storm took their great
        bell near Soham, where one fair chapel stands today beside an [illegible] bridge built of
        stone, so their prior says.
        """,
    )
    write_file(
      "harbour.txt",
      """
        [page 1] Here begins the book which Kyng Edgar gave to our house & brother Aldous copied
        from old charters when the k(i)ng came by water & stayed three days.
        [page 2] Seven monks went on two boats with the kyng to Ely, but a storm took theyr great
        belle near Soham, where one very fayre chapel stands today beside an elm brigge built of
        stone, so theyr prior says.
        """,
    )
    expect output_of(each("abbey.txt harbour.txt", "harbour.txt abbey.txt") + " --suggest") == """
      king, kyng  # 3
      # &, and  # 2
      their, theyr  # 2
      # bell, belle  # 1
      # in, on  # 1

      """

    write_file(
      "spellings.txt",
      "king, kyng  # 3\n&, and  # 2\ntheir, theyr  # 2\n# bell, belle  # 1\n# in, on  # 1\n",
    )
    expect output_of("harbour.txt abbey.txt -s spellings.txt --suggest")
      == "# bell, belle  # 1\n# in, on  # 1\n"
  })
}

test "what the rules make equal isn't suggested" with scenarios {
  with_tool(() => {
    write_file(
      "abbey.txt",
      """
        [page 1] here begins our book kinges which brother Aldous hall gathered from old charters
        café after that flood prés seven monks went e down river with offer two psalters but fen a
        storm took ost their bell and pléa all of its barley rÿe so says Wulfric.
        """,
    )
    write_file(
      "harbour.txt",
      """
        [page 1] here begins our book KYNGYS which brother Aldous halll gathered from old charters
        caf after that flood pre\u{301}s seven monks went h down river with ofer two psalters but f-
        f(e)n a storm took host their bell and ple\u{301}ya all of its barley rie so says Wulfric.
        """,
    )
    write_file(
      "spellings.txt",
      """
        Y > I
        -is > -es
        ll > l
        -e > -
        h- >
        ff->f-
        e\u{301}i > é
        """,
    )
    expect output_of("abbey.txt harbour.txt -s spellings.txt --suggest") == """
      # caf, café  # 1
      # e, h  # 1
      # hall, halll  # 1
      # ofer, offer  # 1
      # rie, rÿe  # 1

      """
  })
}

test "what the rules put in one group isn't suggested" with scenarios {
  with_tool(() => {
    write_file(
      "abbey.txt",
      """
        [page 1] here begins our book church which brother Aldous king gathered from old charters
        kyrk after that flood queen seven monks went nat down river with nat two psalters but them a
        storm took.
        """,
    )
    write_file(
      "harbour.txt",
      """
        [page 1] here begins our book kyrke which brother Aldous cynyng gathered from old charters
        chirche after that flood kyng seven monks went not down river with note two psalters but hem
        a storm took.
        """,
    )
    write_file(
      "spellings.txt",
      """
        church, kirk
        k<ing>, cyning
        y > i
        kyrke = chirch  # > is no rule here
        -e > -
        """,
    )
    expect output_of("abbey.txt harbour.txt -s spellings.txt --suggest") == """
      # hem, them  # 1
      # kyng, queen  # 1
      # nat, not  # 1
      # nat, note  # 1

      """
  })
}

test "suggestions count a move but no parallel, and are alike after the rules" with scenarios {
  with_tool(() => {
    write_file(
      "abbey.txt",
      """
        [page 1] Here begins the book of our house in the marsh, which brother Aldous gathered from
        old charters after that great flood. Whoever takes this land from us let him answer for it
        before God on judgement day.
        [page 2] Abbot Leofric built that mill beside Ramsey causeway during five wet years, using
        timber felled within Holme forest.
        [page 3] Seven monks went down river with two psalters, but that storm took their bell and
        all of their barley near Soham mere. Whoever takes this wood from us let him answer for it
        before God on judgement day.
        [page 4] At the feast king Edgar gave them fisheries, salt pans and as much shore as any man
        could wade before noon on one summer day.
        """,
    )
    write_file(
      "harbour.txt",
      """
        [page 1] Here begins the book of our house in the marsh, which brother Aldous gathered from
        old charters after þet great flood. Whoever takes this land from us let him answer for it
        before God on judgement day.
        [page 2] Seven monks went down river with two psalters, but that storm took their bell and
        all of their barley near Soham mere. Whoever takes this wood from us let him answer for it
        before God on judgement day.
        [page 3] At the feast king Edgar gave them fisheries, salt pans and as much shore as any man
        could wade before noon on one summer day.
        [page 4] Abbot Leofric built þet mill beside Ramsey causeway during five wet years, using
        timber felled within Holme forest.
        """,
    )
    write_file(
      "spellings.txt",
      """
        þ > th
        """,
    )
    expect output_of("abbey.txt harbour.txt -s spellings.txt --suggest") == """
      that, þet  # 2

      """
  })
}

test "--suggest takes the other options, but not --report" with scenarios {
  with_tool(() => {
    write_file("short.txt", short.replace("grete host.", "grete host and burned"))
    write_file("list", "year, yere\nking, kyng\n")
    expect output_of("long.txt short.txt -s list --suggest -o saved") == ""
    expect read_file("saved") == "# great, grete  # 1\n"
    expect output_of("long.txt short.txt -s list --suggest --min-words 30 -o saved") == ""
    expect read_file("saved") == ""
    expect run_command("long.txt short.txt -s list --suggest -o list")
      == refusal(2, "list: --out would overwrite an input")

    refused = run_command("long.txt short.txt --suggest --report")
    expect refused.exit_code == 2 and refused.stdout == ""
    expect refused.stderr.contains("--suggest can't be used with --report")
  })
}
