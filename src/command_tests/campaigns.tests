// How campaigns and their members are decided and reported.
import server/scenarios { CommandResult }
import ./surveys { one_campaign, pack_chain, pack_from_spreadsheets, pack_season }
import ./tool { column, pack_line, report_rows, run_correct, with_tool }

test "a campaign settles lines that are too noisy to be decided alone" with scenarios {
  with_tool(() => {
    pack_season()
    expect run_correct(one_campaign) == CommandResult {
      stdout: """
        1 trusted, 3 corrected, 0 unresolved
        campaign old: offset 400, 3 of 3 corrected
        base.icr is disputed: its places are 1 for and 4 against
        a.icr is disputed: its places are 1 for and 2 against
        b.icr is disputed: its places are 0 for and 3 against
        c.icr is disputed: its places are 0 for and 1 against

        """,
    }

    expect report_rows("campaigns.csv") == ["old,400,1,3,3,2,401,"]
    expect report_rows("lines.csv") == [
      "base.icr,trusted,0,0,5,1,4,disputed,,-10",
      "a.icr,corrected,400,1,3,1,2,disputed,old,410",
      "b.icr,corrected,400,1,3,0,3,disputed,old,391",
      "c.icr,corrected,400,2,1,0,1,disputed,old,",
    ]

    // These are base.icr's five crossings, a.icr's three, b.icr's three and c.icr's one.
    expect column("crossings.csv", "voted").join(" ") == "no no no no no yes yes yes yes yes no no"
  })
}

test "each campaign goes by its own members' estimates" with scenarios {
  with_tool(() => {
    pack_season()
    files = "--trusted base.icr --campaign one a.icr --campaign two b.icr"
    expect run_correct(files, tolerance: 9) == CommandResult {
      stdout: """
        1 trusted, 1 corrected, 1 unresolved
        campaign one: no_fit
        campaign two: offset 400, 1 of 1 corrected
        base.icr is disputed: its places are 0 for and 2 against
        b.icr is disputed: its places are 0 for and 2 against

        """,
    }
  })
}

test "--min-votes counts a campaign's members that have an estimate" with scenarios {
  with_tool(() => {
    pack_season()
    files = "--trusted base.icr --campaign new c.icr --campaign old a.icr b.icr"
    expect run_correct("--min-votes 2 {files}", tolerance: 100) == CommandResult {
      stdout: """
        1 trusted, 2 corrected, 1 unresolved
        campaign new: too_few
        campaign old: offset 400, 2 of 2 corrected

        """,
    }

    expect report_rows("campaigns.csv") == ["new,,,1,0,1,549,too_few", "old,400,1,2,2,2,401,"]
  })
}

test "a campaign that two offsets fit is tied, and its member gets no thickness" with scenarios {
  with_tool(() => {
    pack_from_spreadsheets()
    expect run_correct("--trusted t.icr --speed 200 --campaign old old/a.icr", offsets: [380, 420])
      == CommandResult { stdout: "1 trusted, 0 corrected, 1 unresolved\ncampaign old: tied\n" }
    expect column("thickness.csv", "thickness_m") == ["1000.00", "1000.00", "", "", ""]
  })
}

test "a campaign keeps an offset that its final estimates dispute" with scenarios {
  with_tool(() => {
    pack_season()
    pack_line("link", "8000,50,10000 8000,-500,10000 6200,-400,10000 6200,-600,10000")
    files = "--trusted base.icr --others link --campaign old a.icr c.icr"
    expect run_correct(files).stdout.lines()[1]
      == "campaign old: offset 400, 2 of 2 corrected, disputed"
    expect report_rows("campaigns.csv") == ["old,400,1,2,2,2,505,disputed"]

    // c.icr was reached after the vote, so it had no say.
    headings = ["file", "implied_offset_ns", "verdict", "voted", "place"]
    expect headings.filter_map(heading => column("crossings.csv", heading).last()).join(",")
      == "c.icr,600,contradicts,no,1"
  })
}

test "a misfiled member is disputed, though the line that it misled agrees with it" with scenarios {
  with_tool(() => {
    pack_chain()
    expect run_correct("--trusted t.icr --campaign old a.icr m.icr --others d.icr")
      == CommandResult {
        stdout: """
          1 trusted, 3 corrected, 0 unresolved
          campaign old: offset 400, 2 of 2 corrected
          m.icr is disputed: earlier lines give it 0

          """,
      }

    expect report_rows("lines.csv")[2..]
      == ["m.icr,corrected,400,2,3,2,1,disputed,old,400", "d.icr,corrected,400,3,2,2,0,,,400"]
    expect column("thickness.csv", "thickness_m")[6..] == List.filled(6, Text("808.80"))
  })
}

test "a trusted line is no member, and a member with no chain stays unresolved" with scenarios {
  with_tool(() => {
    pack_season()
    files = "--others a.icr --campaign old a.icr base.icr --trusted base.icr --campaign old c.icr"
    expect run_correct(files) == CommandResult {
      stdout: """
        1 trusted, 1 corrected, 1 unresolved
        campaign old: offset 400, 1 of 2 corrected
        a.icr is disputed: its places are 1 for and 2 against
        base.icr is disputed: its places are 1 for and 2 against

        """,
    }

    expect report_rows("lines.csv")[2] == "c.icr,unresolved,,,0,0,0,no_chain,old,"
  })
}

test "campaigns follow the copies in the order first named, even with no members" with scenarios {
  with_tool(() => {
    for name in ["base", "twin"] { pack_line(name, "0,0,1000") }
    files = "--campaign z --campaign a twin --campaign z --trusted base"
    expect run_correct(files).stdout == """
      1 trusted, 0 corrected, 0 unresolved
      base is a copy of twin
      campaign z: no_chain
      campaign a: no_chain

      """
    expect report_rows("campaigns.csv") == ["z,,,0,0,0,,no_chain", "a,,,0,0,0,,no_chain"]
  })
}
