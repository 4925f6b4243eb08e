DUB to DXB on 2027-03-13, in USD
  610.00 USD, 13h10m, 1 stop  DUB 07:30 -> DXB 00:40+1  #8 Skyway S9
    1h30m EI154 DUB 07:30 -> LHR 09:00
    4h35m wait, with an airport change from LHR to LGW
    7h05m EK16 LGW 13:35 -> DXB 00:40+1

NYC to LON on 2027-03-13, in USD
  365.00 USD, 15h55m, 1 stop  JFK 11:00 -> LHR 07:55+1  #3 Acme A2
    6h00m EI104 JFK 11:00 -> DUB 22:00
    8h30m overnight wait at DUB
    1h25m EI152 DUB 06:30+1 -> LHR 07:55+1

  498.50 USD, 7h00m, nonstop  JFK 18:30 -> LHR 06:30+1  #2 Skyway S7
    7h00m BA112 JFK 18:30 -> LHR 06:30+1
    also 520.00 from #1 Acme A1

TYO to HNL on 2027-03-13, in USD
  730.00 USD, 7h00m, nonstop  HND 00:30 -> HNL 12:30-1  #9 Acme A4
    7h00m JL74 HND 00:30 -> HNL 12:30-1

Removed
  #1 Acme A1: #2 has the same flights for 498.50 instead of 520.00 USD
  #4 Acme A3: #2 (498.50 USD, 7h00m, nonstop) beats it (540.00 USD, 7h15m, nonstop)
  #5 Skyway S8: the connection at DUB has 0h30m, and needs 0h45m
  #6 Cheapo C1: "2027-03-13 22:00 XYZ" doesn't match the zone at JFK, which is then -05:00 EST
  #7 Cheapo C2: "2027-03-14 02:30" never happens at JFK, whose clocks skip it

9 offers: 4 kept, 3 invalid, 1 merged, 1 beaten
