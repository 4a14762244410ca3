# Each box has its left edge, top edge, width and height in points.
size 960 540

slide
  shape 0 0 960 540 blue gradient
  text 110 180 740 80 font 48
    | Winning the mid-market
  text 110 290 740 40 font 20
    | Sales kickoff, spring
  notes
    | Welcome the three new regions.

slide
  picture 850 12 90 30 art/logo.png
  text 44 28 780 56 font 32
    | Why customers switch
  text 48 118 410 370 font 16
    | - Setup takes a day
    | - One price for every seat
    | - Reports that finance trusts
    | - Works without a connection
    | - Support in six languages
    | - Imports from the old system
    | - Security reviews pass first time:
    |   - Single sign-on
    |   - Audit trail
    | - No minimum term
  picture 510 125 400 280 charts/switchers.png
  text 510 410 400 22 font 11
    | Accounts won from rivals, by quarter
  text 900 508 40 20 font 10
    | 2
  notes
    | Dwell on setup. It decided most of these deals.

slide
  picture 850 12 90 30 art/logo.png
  text 505 168 400 250 font 18
    | - Six months to roll out
    | - Priced by module
  text 505 122 400 36 font 22
    | Them
  text 50 120 400 36 font 22
    | Us
  text 50 165 400 250 font 18
    | - Live in a day
    | - One price
  text 44 28 780 56 font 32
    | Us and them
  text 40 508 400 20 font 10
    | Internal use only

slide
  text 44 28 780 56 font 32
    | Territories
  text 50 130 400 120 font 18
    | North: renewals first
  text 505 130 400 120 font 18
    | East: new accounts
  text 50 300 400 120 font 18
    | South: partners
  text 505 300 400 120 font 18
    | West: public sector
  text 1000 130 300 60 font 18
    | Check these with Dana before presenting
