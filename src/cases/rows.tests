// Slides that are marked `read by rows`, through the whole command.
import server/scenarios { CommandResult }
import ../main { became, run_on, with_tool, written }
import ../samples { heading, picture, text }
import ../themes { piled_pictures, title_and_text, title_slot }

test "a price table is read by rows" with scenarios {
  var boxes =
    "read by rows\n" + heading("Pricing") + text("40 110 880 30", 18, "Prices are per month.")
  for (left, top, cells) in [
    (640, 168, ["Price", "$99", "$399", "$1,999"]),
    (40, 170, ["Plan", "Starter", "Team", "Company"]),
    (340, 173, ["Seats", "10", "50", "500"]),
  ] {
    for at, cell in cells { boxes.add(text("{left} {top + 60 * at} 280 40", 18, cell)) }
  }

  with_tool(() => {
    expect run_on(boxes, title_and_text.replace("lines 8", "lines 5")) == became(1)
    expect written().slides() == [
      "Pricing/Prices are per month./Plan\tSeats\tPrice/Starter\t10\t$99/Team\t50\t$399/Company\t500\t$1,999",
    ]
  })
}

test "a row that no slot holds is unplaced whole, at its leftmost paragraph" with scenarios {
  boxes = "read by rows\n"
    + heading("Next steps")
    + text("220 130 300 40", 18, "Security/review")
    + text("40 149 160 40", 18, "15 January")
    + text("540 150 380 40", 18, "Bring your questions/Allow an hour")
    + text("40 250 160 40", 18, "1 March")
    + text("220 250 300 40", 18, "First store live")
    + text("40 310 160 40", 18, "Done")
    + text("40 510 300 20", 10, "Acme confidential")
  with_tool(() => {
    expect run_on(boxes, "layout Narrow\n{title_slot}body text 40 120 880 360 lines 1 width 4")
      == CommandResult {
        exit_code: 1,
        stdout: """
          a.deck: 1 slide became 1, in new/a.slides
            Needs manual placement
              slide 1 (now 1), line 9: no body slot can hold this paragraph: "15 January Security review"
              slide 1 (now 1), line 11: no body slot can hold this paragraph: "Bring your questions"
              slide 1 (now 1), line 12: no body slot can hold this paragraph: "Allow an hour"
              slide 1 (now 1), line 14: no body slot can hold this paragraph: "1 March First store live"
              slide 1 (now 1), line 20: the chosen layout has no room for this footer: "Acme confidential"

          """,
      }

    expect written().slides()[0].starts_with("Next steps/Done/15 January\tSecurity review/Bring")
  })
}

// Returns a row of a table with three columns. A cell that's "" has no box.
fn table_row(top: Int, cells: [Str]) -> Text {
  var boxes = ""
  for at, cell in cells {
    if not cell.is_empty() { boxes.add(text("{40 + at * 290} {top} 280 40", 18, cell)) }
  }

  boxes
}

test "a cell that's empty or has no box keeps its place in the row" with scenarios {
  fees = "read by rows\n"
    + heading("Fees")
    + table_row(130, ["Plan", "Setup fee", "Monthly"])
    + table_row(180, ["Basic"])
    + "text 330 180 280 40 font 18\n"
    + table_row(180, ["", "", "$10"])
    + table_row(230, ["Team", "$500"])
  features = "read by rows\n"
    + heading("Features")
    + table_row(130, ["", "Basic", "Team"])
    + table_row(180, ["Seats", "1", "10"])
    + table_row(230, ["SSO", "", "Yes"])
  with_tool(() => {
    expect run_on("{fees}slide\n{features}", title_and_text) == CommandResult {
      stdout: """
        a.deck: 2 slides became 2, in new/a.slides
          Discarded decoration
            slide 1 (now 1), line 13: empty text box

        """,
    }

    expect written().slides() == [
      "Fees/Plan\tSetup fee\tMonthly/Basic\t\t$10/Team\t$500",
      "Features/\tBasic\tTeam/Seats\t1\t10/SSO\t\tYes",
    ]
  })
}

test "an empty cell's tab takes up room in the slot" with scenarios {
  boxes = "read by rows\n"
    + heading("Fees")
    + table_row(130, ["Plan", "Fee", "Rent"])
    + table_row(180, ["Enterprise", "", "$100"])
  with_tool(() => {
    expect run_on(boxes, "layout Narrow\n{title_slot}body text 40 120 880 360 lines 2 width 20")
      == became(2)
    expect written().slides() == ["Fees/Plan\tFee\tRent", "Fees/Enterprise\t\t$100"]
  })
}

test "rows are explained as one column, and piled pictures beside them are still reported"
    with scenarios {
  boxes = "read by rows\n"
    + text("40 30 880 70", 32, "Prices")
    + text("260 170 200 40", 18, "$25")
    + text("260 120 200 40", 18, "$10")
    + text("40 170 200 40", 18, "Team")
    + text("40 120 200 40", 18, "Basic")
    + picture("500 120 300 200", "shop.jpg")
    + picture("600 250 300 200", "till.jpg")
  with_tool(() => {
    expect run_on(boxes, piled_pictures, "--explain") == CommandResult {
      stdout: """
        a.deck: 1 slide became 1, in new/a.slides
          Uncertain reading order
            slide 1 (now 1): the boxes at lines 13, 14 overlap, and were read from the top
          Roles and scores
            slide 1 (now 1)
              title at line 3
              column at lines 11, 7, 9, 5
              picture at line 13
              picture at line 14
              layouts for new slide 1
                100 Both

        """,
    }

    expect written().slides() == ["Prices/Basic\t$10/Team\t$25"]
  })
}
